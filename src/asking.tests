import server/scenarios { kill, start, stored_rows, wait }
import ./account { joined }
import ./association { add_job_types, ask_call, edit_profile, nurse_turned_analyst, type_id }
import ./main { play }

test "a mentor is asked only about a move that they made, and not by themselves" with scenarios {
  play(() => {
    add_job_types()
    (mia, ann) = (nurse_turned_analyst("mia"), joined("ann"))
    (nurse, analyst) = (type_id(ann, "Nurse"), type_id(ann, "Data analyst"))
    expect ann.send(Server.asking.ask(mia.id, analyst, nurse, "Hello")) fails e
      and e.message.starts_with("mia's career doesn't have that move.")
    expect mia.client.send(ask_call(mia)) fails e and e.message == "You can't be your own mentor."

    edit_profile(mia.client, it => { it.is_listed = false })
    expect ann.send(ask_call(mia)) fails e and e.message == "That mentor isn't taking requests."
  })
}

test "a request is saved once, even if it's sent again after the server is killed" with scenarios {
  play(() => {
    add_job_types()
    (call, ann) = (ask_call(nurse_turned_analyst("mia")), joined("ann"))
    repeating = ann.with_header("idempotency-key", "first-request")
    id = repeating.send(call)
    kill()
    start([])
    expect repeating.send(call) == id
    expect ann.send(call) fails e and e.message.starts_with("You've already asked mia")
    expect stored_rows("requests").size == 1
  })
}

test "a member sends five requests a day" with scenarios {
  play(() => {
    add_job_types()
    (mentors, ann) = (List.filled_by(6, i => nurse_turned_analyst("mentor{i}")), joined("ann"))
    for mentor in mentors[..5] { _ = ann.send(ask_call(mentor)) }
    wait(23h)
    expect ann.send(ask_call(mentors[5])) fails e and e.message.contains("5 requests a day")
    wait(1h)
    _ = ann.send(ask_call(mentors[5]))
  })
}
