import server/access_test { Customer }
import server/scenarios { TestClient, anonymous }
import server/two_worlds
import ./account { joined, signed_in }
import ./association { add_job_types, ask_call, nurse_turned_analyst }
import ./main { play }
import ./people { invited }
import ./requests

// This fails if a user can see or change what's another's, or use what's only for a coordinator. It
// finds each export by itself. What the app is meant to share is listed here.
test "each route keeps users apart" with scenarios {
  set_time_limit(5m)
  access_test.run(play, set_up_users, [
    :shared("/_calls/account/join"),
    :shared("/_calls/reset/*"),
    :shared("/_calls/job_types/list"),
    :shared("/_calls/search/*"),
    :shared("/_calls/asking/ask"),  // Any member may ask any mentor.
  ])
}

// The test above lets a `:shared` route send anything. Those below play a scene twice, changing
// only a secret, and fail if any route then sends an outsider something different.
test "only an admin can tell what a member's sign-in address is" with scenarios {
  set_time_limit(5m)
  two_worlds.run(play, worlds => {
    (admin, (bo, _)) = (signed_in("admin"), invited("bo"))
    _ = worlds.secretly_either(
      owner: admin,
      outsiders: [bo, anonymous()],
      () => admin.post_call(Server.people.invite("Ann", "ann@example.com", :member)),
      () => admin.post_call(Server.people.invite("Ann", "amy@example.com", :member)),
    )
  })
}

// This is called for each of two users, on one server. If the test can't make an export work, it
// prints a line to add here, and a release waits for that.
fn set_up_users(name: Str) -> Customer {
  add_job_types()
  (signed_out, admin) = (joined("old-{name}"), signed_in("admin"))
  expect signed_out.post("/_calls/sign_out", "").status() == 204
  ((clerk, _), (leaver, leaver_id)) =
    (invited("clerk-{name}", :coordinator), invited("left-{name}", :coordinator))
  Customer {
    people: mentor_with_requests(name),
    staff: [copy admin, copy clerk],
    staff_only: ["/_calls/people/*", "/_calls/job_types/* except /_calls/job_types/list"],
    refused: [(signed_out, "/_calls/account/me"), (clerk, "/_calls/people/*")],
    leavers: [(leaver, admin.new_call(Server.people.set_disabled(leaver_id, true)))],
  }
}

// Returns a mentor, their mentee, and a member who's waiting for their answer.
fn mentor_with_requests(name: Str) -> List<TestClient> {
  mentor = nurse_turned_analyst(name)
  (mentee, asker) = (joined("mentee-{name}"), joined("asker-{name}"))
  id = mentee.send(ask_call(mentor, "A first question for {name}"))
  mentor.client.send(Server.requests.accept(id, "A reply from {name}"))
  _ = asker.send(ask_call(mentor, "A second question for {name}"))
  [mentor.client, mentee, asker]
}
