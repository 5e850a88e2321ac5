import calls { Edit }
import test_tabs { css }
import server/scenarios { TestClient, becomes_true, kill, start }
import ./account { joined, signed_in }
import ./association { add_job_types, ask_call, edit_profile, nurse_turned_teacher, type_id }
import ./main { play }
import ./requests

// Every email address that this person's conversations show them.
fn emails_shown(person: TestClient) -> List<Text> {
  own = person.send(Server.conversations.mine())
  (own.sent + own.received).filter_map(it => it.contact.map(contact => Text(contact.email)))
}

test "two people have each other's details from accepting to finishing, and nobody else's"
    with scenarios {
  play(() => {
    add_job_types()
    (mia, ann, bo) = (nurse_turned_teacher("mia"), joined("ann"), joined("bo"))
    (anns, bos) = (ann.send(ask_call(mia)), bo.send(ask_call(mia)))
    expect emails_shown(ann).is_empty() and emails_shown(mia.client).is_empty()

    mia.client.send(Server.requests.accept(anns, ""))
    mia.client.send(Server.requests.decline(bos, ""))
    kill()
    start([])
    expect emails_shown(ann) == ["mia@example.com"] and emails_shown(bo).is_empty()
    expect emails_shown(mia.client) == ["ann@example.com"]

    mia.client.send(Server.requests.finish(anns))
    _ = ann.send(ask_call(mia))
    expect emails_shown(ann).is_empty() and emails_shown(mia.client).is_empty()
  })
}

// ## Through the page

test "a mentor accepts, and the member's open page then shows how to reach them"
    with scenarios, test_tabs {
  play(() => {
    add_job_types()
    (mia, ann) = (nurse_turned_teacher("mia"), joined("ann"))
    details = ContactDetails { email: "mia@home.example", phone: "555 0100", note: "Evenings" }
    _ = mia.client.send(Server.contacts.save(Edit.of(ContactDetails {}, details)))
    _ = ann.send(ask_call(mia, "Was it hard?"))
    (mias, anns) = (mia.client.open_tab("/conversations"), ann.open_tab("/conversations"))
    expect mias.texts(css(".count")) == ["1"] and anns.count(css(".count")) == 0
    expect mias.is_visible("0 of 2 places taken") and anns.count(css("address")) == 0

    mias.click("Accept ann")
    mias.type("Your reply (optional)", "Not very.")
    mias.click("Accept request")
    expect mias.is_visible("1 of 2 places taken") and mias.count(css(".taken")) == 1
    expect mias.texts(css("address p")) == ["ann@example.com"] and mias.count(css(".count")) == 0

    expect becomes_true(15s, () => anns.is_visible("Under way"))
    expect anns.texts(css("address p")) == ["mia@home.example", "555 0100", "Evenings"]
    expect anns.attribute(css("address a"), "href") == "mailto:mia@home.example"
    expect anns.texts(css(".messages > *")) == ["You", "Was it hard?", "mia", "Not very."]

    anns.click("Nurse → Teacher")
    anns.click("See contact details")
    expect anns.is_visible("mia@home.example")
  })
}

test "a full mentor can only decline, until they finish with a mentee" with scenarios, test_tabs {
  play(() => {
    add_job_types()
    mia = nurse_turned_teacher("mia", places: 1)
    ids = ["ann", "bo", "cy"].map(name => joined(name).send(ask_call(mia)))
    mia.client.send(Server.requests.accept(ids[0], ""))
    tab = mia.client.open_tab("/conversations")
    expect tab.texts(css("#waiting h3")) == ["cy", "bo"] and tab.is_disabled("Accept bo")

    tab.click("Decline cy")
    tab.click("Decline request")
    tab.click("Finish with ann")
    tab.click("Finish mentoring")
    expect tab.is_enabled("Accept bo") and tab.is_visible("0 of 1 place taken")
    expect tab.texts(css("#closed h3")) == ["cy", "ann"]
    events = tab.texts(css("#closed hgroup p"))
    expect events[0].starts_with("Nurse → Teacher · Declined") and events[1].contains("Finished")
  })
}

test "a mentor is told if a withdrawal overtakes their answer" with scenarios, test_tabs {
  play(() => {
    add_job_types()
    (mia, ann) = (nurse_turned_teacher("mia"), joined("ann"))
    _ = ann.send(ask_call(mia))
    (mias, anns) = (mia.client.open_tab("/conversations"), ann.open_tab("/conversations"))
    mias.click("Accept ann")
    mias.set_network(:late_request(2s))
    mias.click("Accept request")
    anns.click("Withdraw your request to mia")
    expect becomes_true(10s, () => mias.is_visible("That request has been withdrawn."))
    expect emails_shown(ann).is_empty() and emails_shown(mia.client).is_empty()
  })
}

test "a mentor who has asked another has a tab for each part" with scenarios, test_tabs {
  play(() => {
    add_job_types()
    mia = nurse_turned_teacher("mia").client
    _ = mia.send(ask_call(nurse_turned_teacher("max")))
    tab = mia.open_tab("/conversations")
    expect tab.texts(css("h3")) == ["max"]
    tab.click("People who asked me")
    expect tab.is_visible("Nobody has asked you yet.") and tab.count(css("h3")) == 0
  })
}

test "a request's link names both its jobs, even once one is retired and unused"
    with scenarios, test_tabs {
  play(() => {
    add_job_types()
    (mia, ann) = (nurse_turned_teacher("mia"), joined("ann"))
    _ = ann.send(ask_call(mia))
    edit_profile(mia.client, it => { it.is_listed = false })
    retired = type_id(ann, each("Nurse", "Teacher"))
    signed_in("admin").send(Server.job_types.set_retired(retired, true))

    tab = ann.open_tab("/conversations")
    tab.click("Nurse → Teacher")
    expect tab.value("Where I am now") == "Nurse"
    expect tab.value("Where I hope to go") == "Teacher"
  })
}
