import calls { Edit, ExportCall }
import server/access_test { Customer }
import server/request_search
import server/scenarios { TestClient, anonymous }
import server/two_worlds
import ./account { joined, signed_in }
import ./association {
  add_job_types, ask_call, new_mentor, nurse_turned_teacher, type_id, wait_for,
}
import ./contacts { ContactDetails }
import ./job_types { Naming }
import ./main { play }
import ./people { invited }
import ./requests
import ./undoing
import ./waiting

// This fails if a user can see or change what's another's, or use what's only for a coordinator. It
// finds each export by itself. What the app is meant to share is listed here.
test "each route keeps users apart" with scenarios {
  set_time_limit(5m)
  access_test.run(play, set_up_users, [
    :shared("/_calls/account/join"),
    :shared("/_calls/reset/*"),
    :shared("/_calls/job_types/list"),
    :shared("/_calls/search/*"),
    :shared("/_calls/ideas/*"),
    :shared("/_calls/asking/ask"),               // Any member may ask any mentor.
    :shared_input("/_calls/waiting/*", "from"),  // The job types are everyone's.
    :shared_input("/_calls/waiting/*", "to"),
  ])
}

// The test above lets a `:shared` route send anything. Those below play a scene twice, changing
// only a secret, and fail if any route then sends an outsider something different.
test "only an admin can tell what a member's sign-in address is" with scenarios {
  set_time_limit(5m)
  two_worlds.run(play, worlds => {
    add_two_job_types()
    (admin, bo) = (signed_in("admin"), nurse_turned_teacher("bo").client)
    _ = worlds.secretly_either(
      owner: admin,
      outsiders: [bo, anonymous()],
      () => admin.post_call(Server.people.invite("Ann", "ann@example.com", :member)),
      () => admin.post_call(Server.people.invite("Ann", "amy@example.com", :member)),
    )
  })
}

// The outsiders try every pair of ids in each search, which would take long with the whole list.
fn add_two_job_types() {
  admin = signed_in("admin")
  for name in ["Nurse", "Teacher"] {
    _ = admin.send(Server.job_types.add(Naming { name, field: "Work" }))
  }
}

fn set_phone(person: TestClient, phone: Str) -> ExportCall<ContactDetails> {
  saved = person.send(Server.contacts.mine())
  Server.contacts.save(Edit.of(saved, ContactDetails { ..saved, phone }))
}

test "a mentor's phone is hidden from admins, and from those waiting, declined or finished"
    with scenarios {
  set_time_limit(5m)
  two_worlds.run(play, worlds => {
    add_two_job_types()
    (mia, members) = (nurse_turned_teacher("mia"), ["ann", "bo", "cy"].map(name => joined(name)))
    ids = members.map(member => member.send(ask_call(mia)))
    mia.client.send(Server.requests.decline(ids[1], ""))
    mia.client.send(Server.requests.accept(ids[2], ""))
    mia.client.send(Server.requests.finish(ids[2]))

    (first, second) = (set_phone(mia.client, "555 0100"), set_phone(mia.client, "555 0199"))
    _ = worlds.secretly_either(
      owner: mia.client,
      outsiders: members + [signed_in("admin"), anonymous()],
      () => mia.client.post_call(first),
      () => mia.client.post_call(second),
    )
  })
}

test "a member's phone is hidden from a mentor who hasn't accepted" with scenarios {
  set_time_limit(5m)
  two_worlds.run(
    play,
    worlds => {
      add_two_job_types()
      (mia, ann) = (nurse_turned_teacher("mia"), joined("ann"))
      _ = ann.send(ask_call(mia))
      (first, second) = (set_phone(ann, "555 0100"), set_phone(ann, "555 0199"))
      _ = worlds.secretly_either(
        owner: ann,
        outsiders: [mia.client],
        () => ann.post_call(first),
        () => ann.post_call(second),
      )
    },
    except: ["POST /_calls/requests/accept"],
  )
}

test "nobody else can tell whom a member asked, or what they wrote" with scenarios {
  set_time_limit(5m)
  two_worlds.run(play, worlds => {
    add_two_job_types()
    (ann, bo) = (joined("ann"), nurse_turned_teacher("bo").client)
    wait_for(bo, "Teacher", "Nurse")  // This shows the outsiders how to join a list.
    first = ask_call(nurse_turned_teacher("mia"), "I want to leave")
    second = ask_call(nurse_turned_teacher("max"), "I'm only curious")
    _ = worlds.secretly_either(
      owner: ann,
      outsiders: [bo, anonymous()],
      () => ann.post_call(first),
      () => ann.post_call(second),
    )
  })
}

test "no mentor, coordinator or admin can tell who waits for which move, or has a held place"
    with scenarios {
  set_time_limit(5m)
  is_place_freed = each(false, true)
  two_worlds.run(play, worlds => {
    add_two_job_types()
    (mia, eve) = (nurse_turned_teacher("mia", places: 1), joined("eve"))
    mia.client.send(Server.requests.decline(joined("flo").send(ask_call(mia)), ""))
    id = eve.send(ask_call(mia))
    mia.client.send(Server.requests.accept(id, ""))
    (ann, bob, cy) = (joined("ann"), joined("bob"), joined("cy"))
    (nurse, teacher) = (type_id(ann, "Nurse"), type_id(ann, "Teacher"))
    (forward, back) = (Server.waiting.join(nurse, teacher), Server.waiting.join(teacher, nurse))
    _ = worlds.secretly_either(
      owner: ann,
      outsiders: [mia.client, bob, invited("clerk", :coordinator).0, signed_in("admin")],
      () => {
        cy.send(back)
        ann.post_call(forward)
      },
      () => {
        cy.send(forward)
        ann.post_call(back)
      },
    )

    bob.send(forward)
    if is_place_freed { eve.send(Server.requests.finish(id)) }
  })
}

// This is called for each of two users, on one server. If the test can't make an export work, it
// prints a line to add here, and a release waits for that.
fn set_up_users(name: Str) -> Customer {
  add_job_types()
  (signed_out, admin) = (joined("old-{name}"), signed_in("admin"))
  expect signed_out.post("/_calls/sign_out", "").status() == 204
  ((clerk, clerk_id), (leaver, leaver_id)) =
    (invited("clerk-{name}"), invited("left-{name}", :coordinator))
  admin.send(Server.people.set_role(clerk_id, :coordinator))

  // Nobody takes up this invitation, so there's one to withdraw.
  admin.send(Server.people.invite("Late", "late-{name}@example.com", :member))
  Customer {
    people: mentor_with_requests(name),
    staff: [copy admin, copy clerk],
    staff_only: [
      "/_calls/people/*",
      "/_calls/overview/*",
      "/_calls/job_types/* except /_calls/job_types/list",
      "/_calls/suggestions/* except /_calls/suggestions/suggest",
    ],
    refused: [(signed_out, "/_calls/account/me"), (clerk, "/_calls/people/*")],
    leavers: [(leaver, admin.new_call(Server.people.set_disabled(leaver_id, true)))],
  }
}

// Returns a mentor, their mentee, and a member who's waiting for their answer.
fn mentor_with_requests(name: Str) -> List<TestClient> {
  mentor = nurse_turned_teacher(name)
  (mentee, asker) = (joined("mentee-{name}"), joined("asker-{name}"))
  id = mentee.send(ask_call(mentor, "A first question for {name}"))
  mentor.client.send(Server.requests.accept(id, "A reply from {name}"))
  mentor.client.send(Server.requests.finish(id))
  mentor.client.send(Server.undoing.undo_finish(id))
  asker.send(Server.requests.withdraw(asker.send(ask_call(mentor, "A hasty question for {name}"))))
  _ = asker.send(ask_call(mentor, "A second question for {name}"))
  add_offer(name, passer: mentee, offered: asker)
  [mentor.client, mentee, asker]
}

// Members who wait for one move are meant to share a list, so each user gets a move of their own.
fn add_offer(name: Str, passer: TestClient, offered: TestClient) {
  goal = if name == access_test.names[0] { "Founder" } else { "Recruiter" }
  for member in [passer, offered] { wait_for(member, "Lawyer", goal) }
  guide = new_mentor("guide-{name}", [("Lawyer", 2010), (goal, 2018)], places: 1)
  passer.send(Server.waiting.pass(type_id(passer, "Lawyer"), type_id(passer, goal), guide.id))
}

// This sends generated requests, moves the clock and restarts the server.
test "no request breaks a rule, panics or gets a 500" (seed: request_search.Seed) with scenarios {
  set_time_limit(10m)
  request_search.run(play, seed, set_up_users)
}
