// The move is Nurse → Teacher, unless another is named.
import calls { Edit }
import server/scenarios {
  Checkpoint, TestClient, becomes_true, checkpoint, kill, move_clock, start, wait,
}
import ./account { joined, signed_in }
import ./asking { Standing }
import ./association {
  TestMentor, add_job_types, ahead_of, ask_call, bob_and_cy_waiting, edit_profile, entries,
  held_for, new_mentor, nurse_turned_teacher, pass_call, race, stop_waiting, take_place,
  three_waiting_for_mia, type_id, wait_for,
}
import ./conversations
import ./job_types { Naming }
import ./main { play }
import ./overview
import ./people { invited }
import ./requests
import ./search
import ./waiting

// The free places and the standing on each card that this member finds.
fn places_found(member: TestClient) -> List<(Int, Standing)> {
  searching = Server.search.mentors(type_id(member, "Nurse"), type_id(member, "Teacher"))
  member.send(searching).map(it => (it.free_places, it.standing))
}

// How many offers each of these people has been mailed.
fn offers_mailed(since: Checkpoint, names: [Str]) -> List<Int> {
  wait(5s)
  names.map(name => {
    since.outgoing_calls("MAIL {name}@example.com").count(it => it.body.contains("held for you"))
  })
}

test "a new mentor's place is held for the oldest wait, and nobody else can ask for it"
    with scenarios {
  play(() => {
    since = checkpoint()
    (ann, bob, cy, mia) = three_waiting_for_mia()
    expect [ann, bob, cy].map(held_for) == [["mia"], [""], [""]]
    expect offers_mailed(since, ["ann", "bob", "cy", "mia"]) == [1, 0, 0, 0]
    mail = since.outgoing_calls("MAIL ann@example.com").last() else panic("she was mailed")
    expect mail.header("subject") == "A place is held for you for 72 hours"
    expect mail.body.lines().filter(it => not it.is_blank()) == [
      "A place is held for you for 72 hours. You can read it here:",
      "https://app.example/conversations?side=member",
    ]

    for other in [bob, joined("dee")] {
      expect places_found(other) == [(0, :held)]
      expect other.send(ask_call(mia)) fails e
        and e.message == "mia's remaining places are held for members who were waiting."
    }

    own = mia.client.send(Server.conversations.mine())
    expect own.held == 1 and own.received.is_empty()
    expect signed_in("admin").send(Server.overview.totals()).free_places == 0

    wait_for(ann)  // Joining again changes nothing, even now that she could ask someone.
    expect held_for(ann) == ["mia"] and places_found(ann) == [(1, :may_ask)]
    expect not ann.post_call(Server.waiting.mine()).contains("@")
    _ = ann.send(ask_call(mia))
  })
}

test "a place goes down the list as members are declined or pass, and they keep their turns"
    with scenarios {
  play(() => {
    (ann, bob, cy, mia) = three_waiting_for_mia()
    wait(71h)
    anns = ann.send(ask_call(mia))
    wait(48h)
    expect [ann, bob].map(held_for) == [["mia"], [""]]

    mia.client.send(Server.requests.decline(anns, ""))
    expect [ann, bob].map(held_for) == [[""], ["mia"]] and ahead_of(ann) == [0]
    bob.send(pass_call(mia))
    expect [bob, cy].map(held_for) == [[""], ["mia"]] and ahead_of(bob) == [1]

    cys = cy.send(ask_call(mia))
    expect details_seen(cy, mia) == (none, none)
    mia.client.send(Server.requests.accept(cys, ""))
    expect details_seen(cy, mia) == ("mia@example.com", "cy@example.com")
    expect ahead_of(cy).is_empty()

    cy.send(Server.requests.finish(cys))
    expect [ann, bob].map(held_for) == [[""], [""]]
    _ = joined("dee").send(ask_call(mia))
    _ = nurse_turned_teacher("lou", places: 1)
    expect [ann, bob].map(held_for) == [["lou"], [""]]
  })
}

// The email that each of the two is shown, in their newest request.
fn details_seen(member: TestClient, mentor: TestMentor) -> (Text?, Text?) {
  sent = member.send(Server.conversations.mine()).sent
  received = mentor.client.send(Server.conversations.mine()).received
  (sent[0].contact.map(it => Text(it.email)), received[0].contact.map(it => Text(it.email)))
}

test "the oldest waits across all moves get a mentor's places, and the youngest loses one"
    with scenarios {
  play(() => {
    add_job_types()
    mia = new_mentor("mia", [("Nurse", 2010), ("Trainer", 2014), ("Teacher", 2018)])
    for name in ["eve", "flo"] { _ = take_place(mia, name) }
    (ann, bob, cy, since) = (joined("ann"), joined("bob"), joined("cy"), checkpoint())
    wait_for(ann, "Trainer", "Teacher")
    wait_for(ann)
    wait_for(bob, "Nurse", "Trainer")
    wait_for(cy)

    edit_profile(mia.client, it => { it.places = 4 })
    expect [ann, bob, cy].map(held_for) == [["mia", ""], ["mia"], [""]]
    edit_profile(mia.client, it => { it.places = 3 })
    expect [ann, bob, cy].map(held_for) == [["mia", ""], [""], [""]]
    edit_profile(mia.client, it => { it.is_listed = false })
    expect [ann, bob, cy].map(held_for) == [["", ""], [""], [""]]
    edit_profile(mia.client, it => { it.is_listed = true })
    expect [ann, bob, cy].map(held_for) == [["mia", ""], [""], [""]]
    expect offers_mailed(since, ["ann", "bob", "cy"]) == [1, 1, 0]
  })
}

test "a freed place is held before anyone can ask for it, and a wait has one hold at a time"
    with scenarios {
  set_time_limit(3m)
  play(() => {
    add_job_types()
    (mia, ann, dee) = (nurse_turned_teacher("mia", places: 1), joined("ann"), joined("dee"))
    (finishing, asking) = (Server.requests.finish(take_place(mia, "eve")), ask_call(mia))
    wait_for(ann)
    since = checkpoint()
    expect race(() => mia.client.post_call(finishing), () => dee.post_call(asking)) == (true, false)
    expect held_for(ann) == ["mia"]

    lou = new_mentor("lou", [("Nurse", 2010), ("Trainer", 2014), ("Teacher", 2022)], places: 1)
    kit = new_mentor("kit", [("Nurse", 2000), ("Teacher", 2010)], places: 1)
    expect held_for(ann) == ["mia"] and offers_mailed(since, ["ann"]) == [1]
    for mentor in [lou, kit] { _ = dee.send(ask_call(mentor)) }
    ann.send(pass_call(mia))
    expect held_for(ann) == ["kit"]
  })
}

test "of mentors with as few steps, the most recent is offered first, and then the first to join"
    with scenarios {
  play(() => {
    (ann, _, _, mia) = three_waiting_for_mia()
    mentors = [("zed", 2015), ("abe", 2015), ("kit", 2020)].map(((name, year)) => {
      new_mentor(name, [("Nurse", 2000), ("Teacher", year)], places: 3)
    })

    ann.send(pass_call(mia))
    for (at, name) in [(2, "kit"), (0, "zed"), (1, "abe")] {
      expect held_for(ann) == [name]
      ann.send(pass_call(mentors[at]))
    }

    expect held_for(ann) == [""]
  })
}

test "only an open offer can be passed on" with scenarios {
  play(() => {
    (ann, bob, _, mia) = three_waiting_for_mia()
    lawyer = new_mentor("lou", [("Lawyer", 2010), ("Teacher", 2018)])
    for (member, call) in [
      (bob, pass_call(mia)),
      (joined("dee"), pass_call(mia)),
      (ann, pass_call(lawyer)),
    ] {
      expect member.send(call) fails e and e.message == "That offer is no longer open."
    }

    _ = ann.send(ask_call(mia))
    expect ann.send(pass_call(mia)) fails e and e.message == "That offer is no longer open."
    expect held_for(ann) == ["mia"]
  })
}

test "the next member gets a place when the first leaves, withdraws or is accepted elsewhere"
    with scenarios {
  play(() => {
    (ann, bob, cy, mia) = three_waiting_for_mia()
    way = each("leaves", "withdraws", "elsewhere")
    match way {
      "leaves" => stop_waiting(ann)
      "withdraws" => ann.send(Server.requests.withdraw(ann.send(ask_call(mia))))
      else => {
        lou = nurse_turned_teacher("lou", places: 3)
        lou.client.send(Server.requests.accept(ann.send(ask_call(lou)), ""))
        bob.send(pass_call(lou))
      }
    }

    expect held_for(bob) == ["mia"]
    expect ahead_of(cy) == [if way == "withdraws" { 2 } else { 1 }]
  })
}

test "a hold ends if its mentor is disabled or no longer has the move, and the turn is kept"
    with scenarios {
  play(() => {
    (ann, _, _, mia) = three_waiting_for_mia()
    if each(false, true) { _ = ann.send(ask_call(mia)) }
    if each(false, true) {
      signed_in("admin").send(Server.people.set_disabled(mia.id, true))
    } else {
      jobs = entries(ann, [("Teacher", 2010), ("Nurse", 2018)])
      edit_profile(mia.client, it => { it.jobs = jobs })
    }

    expect held_for(ann) == [""] and ahead_of(ann) == [0]
  })
}

test "a held place can be used to ask about another of that mentor's moves" with scenarios {
  play(() => {
    add_job_types()
    ann = joined("ann")
    for from in ["Trainer", "Nurse"] { wait_for(ann, from, "Teacher") }
    mia = new_mentor("mia", [("Nurse", 2010), ("Trainer", 2014), ("Teacher", 2018)], places: 1)
    id = ann.send(ask_call(mia))
    expect ann.send(Server.waiting.mine()).map(it => it.held?.is_asked) == [true, none]

    mia.client.send(Server.requests.accept(id, ""))
    expect ann.send(Server.waiting.mine()).map(it => (it.move.from, it.held)) == [("Trainer", none)]
  })
}

test "a member who asks and then leaves the list gives up the hold, and can still be accepted"
    with scenarios {
  play(() => {
    (mia, _, _, bob, cy) = bob_and_cy_waiting()
    bobs = bob.send(ask_call(mia))
    stop_waiting(bob)
    expect bob.send(Server.conversations.mine()).sent.map(it => it.status) == [:waiting]
    expect held_for(cy) == ["mia"]

    mia.client.send(Server.requests.accept(bobs, ""))
    expect held_for(cy) == [""] and ahead_of(cy) == [0]
  })
}

test "renaming a job type shows everywhere, and keeps each hold and turn" with scenarios {
  play(() => {
    (_, ann, _, bob, cy) = bob_and_cy_waiting()
    clerk = invited("clerk", :coordinator).0
    saved = Naming { name: "Teacher", field: "Education and research" }
    renaming = Edit.of(saved, Naming { ..saved, name: "Schoolteacher" })
    _ = clerk.send(Server.job_types.rename(type_id(clerk, "Teacher"), renaming))

    expect ann.send(Server.conversations.mine()).sent.map(it => it.move.to) == ["Schoolteacher"]
    for member in [bob, cy] {
      expect member.send(Server.waiting.mine()).map(it => it.move.to) == ["Schoolteacher"]
    }

    expect clerk.send(Server.overview.wanted()).map(it => it.to) == ["Schoolteacher"]
    expect [bob, cy].map(held_for) == [["mia"], [""]] and ahead_of(cy) == [1]
  })
}

test "a wait for a retired type stays, and is met once that's restored" with scenarios {
  play(() => {
    add_job_types()
    (admin, bob, cy) = (signed_in("admin"), joined("bob"), joined("cy"))
    (doctor, jobs) = (type_id(cy, "Doctor"), entries(cy, [("Lawyer", 2010), ("Doctor", 2018)]))
    wait_for(bob, "Lawyer", "Doctor")
    admin.send(Server.job_types.set_retired(doctor, true))
    expect held_for(bob) == [""]
    expect admin.send(Server.overview.wanted()).map(it => (it.from, it.to))
      == [("Lawyer", "Doctor")]
    expect edit_profile(cy, it => { it.jobs = jobs }) fails e and e.message.contains("has retired")

    admin.send(Server.job_types.set_retired(doctor, false))
    edit_profile(cy, it => { it.jobs = jobs })
    expect held_for(bob) == ["cy"]
  })
}

// ## Time

test "an offer lasts 72 hours and a request's hold 14 days, with a restart and nobody signed in"
    with scenarios {
  play(() => {
    (_, _, _, mia) = three_waiting_for_mia()
    wait(5s)
    since = checkpoint()
    kill()
    start([])
    wait(72h - 1m)
    expect offers_mailed(since, ["ann", "bob", "cy"]) == [0, 0, 0]
    wait(110s)
    expect offers_mailed(since, ["ann", "bob", "cy"]) == [0, 1, 0]

    ann = signed_in("ann")
    expect ahead_of(ann).is_empty()
    wait_for(ann)
    expect ahead_of(ann) == [2]

    wait(10h)
    id = signed_in("bob").send(ask_call(mia))
    wait(24h * 14 - 1m)
    expect offers_mailed(since, ["cy"]) == [0]
    wait(110s)
    expect offers_mailed(since, ["ann", "bob", "cy"]) == [0, 1, 1]

    (bob, cy, mentor) = (signed_in("bob"), signed_in("cy"), signed_in("mia"))
    expect [bob, cy].map(held_for) == [[""], ["mia"]] and ahead_of(bob) == [0]
    expect bob.send(Server.conversations.mine()).sent[0].status is :waiting

    mentor.send(Server.requests.accept(id, ""))
    expect [bob, cy].map(held_for) == [[], [""]] and ahead_of(cy) == [0]
    expect cy.send(ask_call(TestMentor { client: mentor, id: mia.id })) fails e
      and e.message == "mia has no place free just now."
  })
}

test "after a long outage, the next member still gets their whole 72 hours" with scenarios {
  play(() => {
    _ = three_waiting_for_mia()
    kill()
    wait(24h * 10)
    start([])
    wait(71h)
    expect ["ann", "bob", "cy"].map(name => held_for(signed_in(name))) == [[], ["mia"], [""]]
  })
}

test "a mentor who declined is offered once the 30 days end, until the member is disabled"
    with scenarios {
  play(() => {
    add_job_types()
    (mia, (ann, ann_id), dee) =
      (nurse_turned_teacher("mia", places: 1), invited("ann"), joined("dee"))
    (asking, joins_first) = (ask_call(mia), each(false, true))
    id = ann.send(asking)
    if joins_first { wait_for(ann) }
    mia.client.send(Server.requests.decline(id, ""))
    wait(24h)
    if not joins_first { wait_for(ann) }
    expect held_for(ann) == [""] and places_found(dee) == [(1, :may_ask)]

    since = checkpoint()
    wait(24h * 29 - 1m)
    expect offers_mailed(since, ["ann"]) == [0]
    wait(110s)
    expect offers_mailed(since, ["ann"]) == [1] and places_found(signed_in("dee")) == [(0, :held)]

    admin = signed_in("admin")
    admin.send(Server.people.set_disabled(ann_id, true))
    _ = signed_in("dee").send(asking)
    admin.send(Server.people.set_disabled(ann_id, false))
    expect ahead_of(signed_in("ann")).is_empty()
  })
}

test "the end of an earlier decline doesn't hide the end of a later one" with scenarios {
  play(() => {
    add_job_types()
    (lou, mia) = (nurse_turned_teacher("lou", places: 1), nurse_turned_teacher("mia", places: 1))
    ann = joined("ann")
    for mentor in [lou, mia] {
      mentor.client.send(Server.requests.decline(ann.send(ask_call(mentor)), ""))
      wait(1h)
    }

    edit_profile(lou.client, it => { it.is_listed = false })
    wait_for(ann)
    since = checkpoint()
    wait(24h * 30 - 59m)
    expect offers_mailed(since, ["ann"]) == [1] and held_for(signed_in("ann")) == ["mia"]
  })
}

// `move_clock` changes the date at once, and the background task takes a moment to notice.
test "a deadline counts from its very moment, even if the background task is late" with scenarios {
  play(() => {
    (ann, bob, _, mia) = three_waiting_for_mia()
    (asking, passing) = (ask_call(mia), pass_call(mia))
    joining = Server.waiting.join(type_id(ann, "Nurse"), type_id(ann, "Teacher"))
    move_clock(72h)
    expect ann.send(passing) fails e and e.message == "That offer is no longer open."
    expect ann.send(asking) fails e and e.message.contains("are held")
    ann.send(joining)
    expect ahead_of(ann) == [2] and held_for(bob) == ["mia"]
  })
}

test "a crash as a place is offered loses neither the hold nor its mail" with scenarios {
  set_time_limit(3m)
  play(() => {
    (ann, bob, cy, mia) = three_waiting_for_mia()
    wait(5s)
    (passing, since) = (pass_call(mia), checkpoint())
    repeating = ann.with_header("idempotency-key", "first-pass")
    _ = simulate(() => repeating.post_call(passing))
    repeating.send(passing)
    expect [ann, bob, cy].map(held_for) == [[""], ["mia"], [""]]
    expect becomes_true(15m, () => not since.outgoing_calls("MAIL bob@example.com").is_empty())
    expect since.outgoing_calls("MAIL cy@example.com").is_empty()
  })
}
