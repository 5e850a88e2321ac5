import test_tabs { css }
import server/scenarios { kill, start, stored_rows, wait }
import ./account { joined }
import ./association {
  add_job_types, ask_call, edit_profile, nurse_turned_teacher, open_search, type_id,
}
import ./main { play }
import ./conversations
import ./requests

test "a mentor is asked only about a move that they made, and not by themselves" with scenarios {
  play(() => {
    add_job_types()
    (mia, ann) = (nurse_turned_teacher("mia"), joined("ann"))
    (nurse, teacher) = (type_id(ann, "Nurse"), type_id(ann, "Teacher"))
    expect ann.send(Server.asking.ask(mia.id, teacher, nurse, "Hello")) fails e
      and e.message.starts_with("mia's career doesn't have that move.")
    expect mia.client.send(ask_call(mia)) fails e and e.message == "You can't be your own mentor."

    edit_profile(mia.client, it => { it.is_listed = false })
    expect ann.send(ask_call(mia)) fails e and e.message == "That mentor isn't taking requests."
  })
}

test "a request is saved once, even if it's sent again after the server is killed" with scenarios {
  play(() => {
    add_job_types()
    (call, ann) = (ask_call(nurse_turned_teacher("mia")), joined("ann"))
    repeating = ann.with_header("idempotency-key", "first-request")
    id = repeating.send(call)
    kill()
    start([])
    expect repeating.send(call) == id
    expect ann.send(call) fails e and e.message.starts_with("You've already asked mia")
    expect stored_rows("requests").size == 1
  })
}

test "a member sends five requests a day, counting one that they withdrew" with scenarios {
  play(() => {
    add_job_types()
    (mentors, ann) = (List.filled_by(6, i => nurse_turned_teacher("mentor{i}")), joined("ann"))
    ann.send(Server.requests.withdraw(ann.send(ask_call(mentors[0]))))
    for mentor in mentors[1..5] { _ = ann.send(ask_call(mentor)) }
    wait(23h)
    expect ann.send(ask_call(mentors[5])) fails e and e.message.contains("5 requests a day")
    wait(1h)
    _ = ann.send(ask_call(mentors[5]))
  })
}

// ## Through the page

test "a member asks a mentor once, whatever the network does" with scenarios, test_tabs {
  play(() => {
    add_job_types()
    mia = nurse_turned_teacher("mia").client
    tab = open_search(joined("ann"), "Nurse", "Teacher")
    tab.click("Ask mia")
    tab.type("Your message", "Was it worth it?")
    tab.set_network(each(:ok, :lost_request(1), :lost_reply(1)))
    tab.click("Send request")
    wait(45s)
    expect tab.is_visible("Waiting for their answer") and not tab.is_visible("Send request")
    expect mia.send(Server.conversations.mine()).received.map(it => it.question)
      == ["Was it worth it?"]
  })
}

test "each card says whether that mentor can be asked, and only mentees use up places"
    with scenarios, test_tabs {
  play(() => {
    add_job_types()
    (ann, bo) = (joined("ann"), joined("bo"))
    (full, free) = (nurse_turned_teacher("max", places: 1), nurse_turned_teacher("mia", places: 4))
    (own, busy) = (nurse_turned_teacher("mo", places: 1), nurse_turned_teacher("mel"))
    for mentor in [full, free] {
      mentor.client.send(Server.requests.accept(bo.send(ask_call(mentor)), ""))
    }

    _ = joined("cy").send(ask_call(free))
    own.client.send(Server.requests.accept(ann.send(ask_call(own)), ""))
    busy.client.send(Server.requests.decline(ann.send(ask_call(busy)), ""))

    tab = open_search(ann, "Nurse", "Teacher")
    shown = tab.texts(css(".standing .status"))
    expect shown[..3] == ["No place free just now", "3 places free", "Your mentor"]
    expect shown[3].starts_with("Declined. You can ask again from Mar 31, 2027")
    expect tab.count(css(".standing button")) == 1 and tab.is_enabled("Ask mia")
  })
}

test "if the last place goes while a member writes, they're told, and keep their message"
    with scenarios, test_tabs {
  play(() => {
    add_job_types()
    mia = nurse_turned_teacher("mia", places: 1)
    tab = open_search(joined("ann"), "Nurse", "Teacher")
    tab.click("Ask mia")
    tab.type("Your message", "Was it worth it?")
    mia.client.send(Server.requests.accept(joined("bo").send(ask_call(mia)), ""))
    tab.click("Send request")
    expect tab.is_visible("mia has no place free just now.")
    expect tab.value("Your message") == "Was it worth it?"
  })
}

test "a stray click beside the dialog doesn't lose a member's message" with scenarios, test_tabs {
  set_time_limit(2m)
  play(() => {
    add_job_types()
    _ = nurse_turned_teacher("mia")
    tab = open_search(joined("ann"), "Nurse", "Teacher")
    tab.click("Ask mia")
    tab.type("Your message", "Was it worth it?")
    tab.point_at(css("dialog"), -20.0, -20.0)
    tab.pointer_down()
    tab.pointer_up()
    expect tab.count(css("textarea")) == 1 and tab.value(css("textarea")) == "Was it worth it?"
  })
}
