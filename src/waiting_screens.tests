// What the page shows of waits and holds. The move is Nurse → Teacher.
import test_tabs { css }
import server/scenarios { becomes_true, wait }
import ./account { joined, signed_in }
import ./association {
  add_job_types, ahead_of, ask_call, edit_profile, held_for, new_mentor, nurse_turned_teacher,
  open_search, take_place, three_waiting_for_mia, wait_for,
}
import ./main { play }
import ./people

test "a search with nobody to ask offers the waiting list, which I can join and leave"
    with scenarios, test_tabs {
  play(() => {
    add_job_types()
    if each(false, true) {
      _ = take_place(nurse_turned_teacher("mia", places: 1), "eve")
    }

    for name in ["ann", "bob"] { wait_for(joined(name)) }
    cy = joined("cy")
    tab = open_search(cy, "Nurse", "Teacher")
    tab.set_network(each(:ok, :lost_reply(1)))
    tab.click("Join the waiting list")
    wait(45s)
    expect tab.texts(css(".wait p")) == ["You're on the waiting list, with 2 members ahead of you."]

    tab.click("Swap the two jobs")
    expect tab.is_visible("Join the waiting list") and tab.count(css(".wait")) == 0
    tab.click("Join the waiting list")
    tab.click("Conversations")
    expect tab.texts(css(".wait h3")) == ["Nurse → Teacher", "Teacher → Nurse"]
    expect tab.texts(css(".wait p")) == [
      "You're on the waiting list, with 2 members ahead of you.",
      "You're on the waiting list, with nobody ahead of you.",
    ]

    tab.click("Leave the list for Nurse to Teacher")
    tab.click("Leave")
    expect tab.texts(css(".wait h3")) == ["Teacher → Nurse"]
  })
}

test "the waiting list isn't offered if there's someone to ask, and a sixth move is explained"
    with scenarios, test_tabs {
  play(() => {
    add_job_types()
    (_, ann) = (nurse_turned_teacher("mia", places: 1), joined("ann"))
    for to in ["Doctor", "Lawyer", "Trainer", "Founder", "Student"] { wait_for(ann, "Nurse", to) }
    tab = open_search(ann, "Nurse", "Teacher")
    expect tab.is_visible("Ask mia") and not tab.is_visible("Join the waiting list")

    tab.click("Swap the two jobs")
    tab.click("Join the waiting list")
    expect tab.screen().contains("You can wait for 5 moves at once.")
  })
}

test "an offer shows its deadline on both screens, and I take it up by asking"
    with scenarios, test_tabs {
  play(() => {
    (ann, _, _, _) = three_waiting_for_mia()
    tab = ann.open_tab("/conversations?side=member")
    offer = tab.texts(css(".offer p"))
    expect offer[0].starts_with("A place with mia is held for you. Ask or pass by Mar 4, 2027, 9:0")
    tab.click("See their route and ask")
    expect tab.texts(css(".offer p")) == offer

    tab.click("Ask for this place")
    tab.type("Your message", "Was it worth it?")
    tab.click("Send request")
    expect tab.has_text(css(".offer"), "You've asked mia. Your place is held until they answer")
    expect tab.has_text(css(".offer"), "Mar 15, 2027") and tab.count(css(".offer button")) == 0
    expect not tab.received_text().contains("mia@example.com")
  })
}

test "others see that a place is held, until it's passed on to them" with scenarios, test_tabs {
  play(() => {
    (ann, bob, _, _) = three_waiting_for_mia()
    (bobs, dees) =
      (open_search(bob, "Nurse", "Teacher"), open_search(joined("dee"), "Nurse", "Teacher"))
    for tab in [bobs, dees] {
      expect tab.texts(css(".standing"))
        == ["All remaining places are held for members who were waiting"]
    }

    anns = ann.open_tab("/conversations")
    anns.click("Pass on mia")
    anns.click("Pass on this place")
    expect anns.count(css(".offer")) == 0 and ahead_of(ann) == [0]
    expect becomes_true(3s, () => bobs.is_visible("Ask for this place"))
    expect bobs.has_text(css(".wait"), "with 1 member ahead of you")
  })
}

test "a question about passing that's left open doesn't pass on a later offer"
    with scenarios, test_tabs {
  play(() => {
    (ann, _, _, mia) = three_waiting_for_mia()
    _ = nurse_turned_teacher("lou", places: 3)
    tab = ann.open_tab("/conversations")
    tab.click("Pass on mia")
    edit_profile(mia.client, it => { it.is_listed = false })
    wait(3s)
    tab.click("Pass on this place")
    expect held_for(ann) == ["lou"]
  })
}

test "a mentor sees how many places are held, and no name" with scenarios, test_tabs {
  play(() => {
    (_, _, _, mia) = three_waiting_for_mia()
    tab = mia.client.open_tab("/conversations")
    expect tab.is_visible("0 of 1 place taken") and tab.is_visible("1 held for a waiting member")
    edit_profile(mia.client, it => { it.places = 4 })
    expect becomes_true(3s, () => tab.is_visible("3 held for waiting members"))
    expect tab.count(css(".seats .held")) == 3 and not tab.screen().contains("bob")
  })
}

test "the count beside Conversations has my offer on every screen, until I pass or ask"
    with scenarios, test_tabs {
  play(() => {
    add_job_types()
    lou = nurse_turned_teacher("lou", places: 1)
    signed_in("admin").send(Server.people.set_role(lou.id, :admin))
    _ = joined("ann").send(ask_call(lou))
    wait_for(lou.client, "Lawyer", "Doctor")
    tab = lou.client.open_tab("/")
    expect tab.texts(css(".count")) == ["1"]

    kit = new_mentor("kit", [("Lawyer", 2010), ("Doctor", 2018)])
    expect becomes_true(3s, () => tab.texts(css(".count")) == ["2"])
    for path in ["/", "/career", "/account", "/job-types", "/wanted", "/people", "/conversations"] {
      tab.visit(path)
      expect tab.texts(css(".count")) == ["2"]
    }

    if each(false, true) {
      tab.click("Pass on kit")
      tab.click("Pass on this place")
    } else {
      _ = lou.client.send(ask_call(kit, from: "Lawyer", to: "Doctor"))
    }

    expect becomes_true(3s, () => tab.texts(css(".count")) == ["1"])
  })
}
