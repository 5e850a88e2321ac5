// In each scene Mia was a Nurse and then a Teacher, and begins with Ann as her only mentee.
import calls { Edit }
import test_tabs { css }
import server/private_rows { Private }
import server/saved_state
import server/scenarios {
  TestClient, becomes_true, checkpoint, kill, move_clock, start, stored_rows, wait,
}
import ./account { joined, signed_in }
import ./association {
  ahead_of, ask_call, bob_and_cy_waiting, edit_profile, entries, held_for, mia_and_ann,
  nurse_turned_teacher, pass_call, race, take_place, type_id, wait_for,
}
import ./careers { Job }
import ./contacts { ContactDetails }
import ./conversations { Conversation }
import ./main { play }
import ./overview
import ./people { invited }
import ./requests
import ./search
import ./state { Contact, Mentor }

fn finish(person: TestClient, id: Str) { person.send(Server.requests.finish(id)) }

fn undo(person: TestClient, id: Str) { person.send(Server.undoing.undo_finish(id)) }

// Returns the reason that an undo is refused, which has to leave every row as it was.
fn undo_refusal(person: TestClient, id: Str) -> Text {
  tables = ["requests", "messages", "waits"]
  rows = tables.map(name => stored_rows(name))
  undo(person, id) catch e {
    expect tables.map(name => stored_rows(name)) == rows
    return copy e.message
  }

  panic("the undo wasn't refused")
}

fn conversations_of(person: TestClient) -> List<Conversation> {
  own = person.send(Server.conversations.mine())
  own.sent + own.received
}

test "an undo after 23:59 brings back the same mentoring for both, and mails neither"
    with scenarios {
  play(() => {
    (mia, ann, id) = mia_and_ann()
    finish(mia.client, id)
    expect (conversations_of(ann) + conversations_of(mia.client)).all(it => it.contact is none)
    wait(23h + 59m)
    since = checkpoint()
    undo(mia.client, id)

    for (person, email) in [(ann, "mia@example.com"), (mia.client, "ann@example.com")] {
      [card] = conversations_of(person) else panic("there's one conversation")
      expect (card.id, card.status, card.question, card.reply) == (id, :accepted, "How?", "Gladly")
      expect (card.move.from, card.move.to) == ("Nurse", "Teacher") and card.contact?.email == email
    }

    expect signed_in("admin").send(Server.overview.totals()).under_way == 1
    wait(1m)
    expect ["ann", "mia"].all(name => since.outgoing_calls("MAIL {name}@example.com").is_empty())
  })
}

test "only whoever finished can undo, even after a break, a new career and a restart"
    with scenarios {
  play(() => {
    (mia, ann, id) = mia_and_ann()
    finish(ann, id)
    expect undo_refusal(mia.client, id) == "Only the person who finished can undo that."
    for stranger in [joined("bob"), signed_in("admin")] {
      for tried in [id, "no such id"] {
        expect undo_refusal(stranger, tried) == "You have no such conversation."
      }
    }

    saved = mia.client.send(Server.contacts.mine())
    changed = ContactDetails { ..saved, phone: "555 0199" }
    _ = mia.client.send(Server.contacts.save(Edit.of(saved, changed)))
    edit_profile(mia.client, it => {
      it.is_listed = false
      it.jobs = entries(ann, [("Lawyer", 2010), ("Doctor", 2018)])
    })

    kill()
    start([])
    undo(ann, id)
    expect conversations_of(ann).map(it => it.contact) == [some(changed)]
  })
}

test "the 24 hours run out, whether or not the server is running" with scenarios {
  play(() => {
    (_, ann, id) = mia_and_ann()
    finish(ann, id)
    is_running = each(false, true)
    if not is_running { kill() }
    move_clock(24h + 1m)
    if not is_running { start([]) }
    expect undo_refusal(ann, id) == "The 24 hours for undoing that have passed."
  })
}

test "a second finish gives whoever made it 24 hours of their own" with scenarios {
  play(() => {
    (mia, ann, id) = mia_and_ann()
    finish(mia.client, id)
    wait(1h)
    undo(mia.client, id)
    expect undo_refusal(mia.client, id) == "That mentoring is already under way."

    wait(20h)
    finish(ann, id)
    expect undo_refusal(mia.client, id) == "Only the person who finished can undo that."
    wait(23h)
    undo(ann, id)
  })
}

test "an undo isn't one of the five requests a day" with scenarios {
  play(() => {
    (_, ann, id) = mia_and_ann()
    lou = nurse_turned_teacher("lou", places: 1)
    lous = ann.send(ask_call(lou))
    lou.client.send(Server.requests.accept(lous, ""))
    finish(ann, lous)
    undo(ann, lous)
    finish(ann, lous)
    for _ in 0..3 { ann.send(Server.requests.withdraw(ann.send(ask_call(lou)))) }

    expect ann.send(ask_call(lou)) fails e and e.message.starts_with("You can send 5 requests")
    finish(ann, id)
    undo(ann, id)
  })
}

test "declining, withdrawing and closing by disabling can't be undone" with scenarios {
  play(() => {
    (mia, _, _) = mia_and_ann()
    (bob, cy, (dee, dee_id), admin) =
      (joined("bob"), joined("cy"), invited("dee"), signed_in("admin"))
    ids = [bob, cy, dee].map(member => member.send(ask_call(mia)))
    expect undo_refusal(mia.client, ids[0]) == "Only finishing can be undone."
    mia.client.send(Server.requests.decline(ids[0], ""))
    cy.send(Server.requests.withdraw(ids[1]))

    // Dee's request still names Mia as the last to have finished it.
    mia.client.send(Server.requests.accept(ids[2], ""))
    finish(mia.client, ids[2])
    undo(mia.client, ids[2])
    for is_disabled in [true, false] { admin.send(Server.people.set_disabled(dee_id, is_disabled)) }

    for at, member in [bob, cy, signed_in("dee")] {
      for person in [member, mia.client] {
        expect conversations_of(person).all(it => it.undo_until is none)
        expect undo_refusal(person, ids[at]) == "Only finishing can be undone."
      }
    }
  })
}

// ## When a finish is final

test "once a member has asked again, neither can undo the earlier finish" with scenarios {
  set_time_limit(2m)
  play(() => {
    (mia, ann, id) = mia_and_ann(places: 1)
    (finisher, other) = each((ann, "mia"), (mia.client, "ann"))
    finish(finisher, id)
    second = ann.send(ask_call(mia))
    match each(0..3) {
      0 => mia.client.send(Server.requests.decline(second, ""))
      1 => ann.send(Server.requests.withdraw(second))
      else => {
        mia.client.send(Server.requests.accept(second, ""))
        finish(mia.client, second)
      }
    }

    expect undo_refusal(finisher, id)
      == "That can't be undone, because there's been another request between you and {other}."
    expect conversations_of(ann).all(it => it.contact is none)
    expect conversations_of(finisher).all(it => it.id != id or it.undo_until is none)
  })
}

test "a member can undo their second mentoring, but not the first" with scenarios {
  play(() => {
    (mia, ann, id) = mia_and_ann(places: 1)
    finish(ann, id)
    second = ann.send(ask_call(mia))
    mia.client.send(Server.requests.accept(second, ""))
    finish(ann, second)
    expect undo_refusal(ann, id).contains("another request")
    expect conversations_of(ann).filter(it => it.undo_until is not none).map(it => it.id)
      == [second]
    undo(ann, second)
  })
}

test "a later decline stands, even if the server's clock was set back before it" with scenarios {
  play(() => {
    (mia, ann, id) = mia_and_ann(places: 1)
    finish(ann, id)
    move_clock(0s - 1h)
    mia.client.send(Server.requests.decline(ann.send(ask_call(mia)), ""))
    expect undo_refusal(ann, id).contains("another request")
  })
}

test "each of the two undoes a mentoring once, even across a restart" with scenarios {
  play(() => {
    (mia, ann, id) = mia_and_ann(places: 1)
    (first, second) = each((ann, mia.client), (mia.client, ann))
    for person in [first, second] {
      finish(person, id)
      undo(person, id)
    }

    kill()
    start([])
    finisher = each(first, second)
    finish(finisher, id)
    expect undo_refusal(finisher, id) == "You've already undone finishing that mentoring once."
    expect (conversations_of(ann) + conversations_of(mia.client)).all(
      it => it.undo_until is none and it.contact is none
    )
  })
}

// Such a row has no record of any undo. test/data_before_undo_limit.py opens real ones.
test "a finish from before the limit can be undone, unless the mentor has finished since" {
  var db = State(), tx = saved_state.fake_tx("ann", Moment.epoch() + 1h)
  career: List<Job> = [
    Job { type_id: "nurse", since: 2010 },
    Job { type_id: "teacher", since: 2018 },
  ]
  db.names.put("mia", "Mia")
  db.save_mentor("mia", Mentor { introduction: "", career, places: 1, is_listed: true })
  db.contacts.put("mia", Private("mia", Contact { email: "mia@example.com" }))
  second = Request {
    member_id: "ann",
    mentor_id: "mia",
    from: "nurse",
    to: "teacher",
    status: :finished,
    asked_at: Moment.epoch(),
    changed_at: Moment.epoch(),
    finished_by: "ann",
  }

  // That release let the first mentoring be resumed after the second.
  later_by = each(0m - 1m, 1m)
  db.requests.put("1", Request {
    ..second,
    changed_at: second.changed_at + later_by,
    finished_by: "mia",
  })

  db.requests.put("2", second)
  if later_by > 0m {
    expect undo_finish(edit db, edit tx, "2") fails calls.CallError(e)
      and e.message.contains("another request")
  } else {
    undo_finish(edit db, edit tx, "2")
    expect db.requests.get("2")?.member_has_undone == true
  }
}

// ## What can happen in between

test "an undo waits for a place, if the mentor has filled it or given it up" with scenarios {
  play(() => {
    (mia, ann, id) = mia_and_ann()
    (finisher, whose) = each((ann, "mia's"), (mia.client, "your"))
    bobs = take_place(mia, "bob")
    finish(finisher, id)
    if each(false, true) {
      _ = take_place(mia, "cy")
    } else {
      edit_profile(mia.client, it => { it.places = 1 })
    }

    expect undo_refusal(finisher, id) == "That can't be undone while all {whose} places are taken."
    finish(mia.client, bobs)
    undo(finisher, id)
  })
}

test "an undo doesn't give a member a second open request to one mentor" with scenarios {
  play(() => {
    (mia, ann, id) = mia_and_ann()
    finish(mia.client, id)
    second = ann.send(ask_call(mia))
    reason = "That can't be undone, because there's been another request between you and ann."
    expect undo_refusal(mia.client, id) == reason
    mia.client.send(Server.requests.accept(second, ""))
    expect undo_refusal(mia.client, id) == reason

    finish(mia.client, second)
    undo(mia.client, second)
    expect undo_refusal(mia.client, id) == reason
  })
}

test "when several things stop an undo, the reasons come in a fixed order" with scenarios {
  play(() => {
    (mia, ann, id) = mia_and_ann(places: 1)
    has_used_undo = each(false, true)
    if has_used_undo {
      finish(ann, id)
      undo(ann, id)
    }

    finish(ann, id)
    ann.send(Server.requests.withdraw(ann.send(ask_call(mia))))
    _ = take_place(mia, "bob")
    var reasons: List<Text> = [undo_refusal(ann, id)]
    signed_in("admin").send(Server.people.set_disabled(mia.id, true))
    reasons.push(undo_refusal(ann, id))
    wait(25h)
    reasons.push(undo_refusal(ann, id))

    if has_used_undo {
      expect reasons.all(it => it == "You've already undone finishing that mentoring once.")
    } else {
      expect reasons == [
        "That can't be undone, because there's been another request between you and mia.",
        "That can't be undone, because an account has been disabled.",
        "The 24 hours for undoing that have passed.",
      ]
    }
  })
}

test "an undo doesn't show a mentor in searches again, once disabling has hidden them"
    with scenarios {
  play(() => {
    (mia, ann, id) = mia_and_ann(places: 1)
    finish(ann, id)
    admin = signed_in("admin")
    for is_disabled in [true, false] { admin.send(Server.people.set_disabled(mia.id, is_disabled)) }
    undo(ann, id)
    expect conversations_of(ann).map(it => it.status) == [:accepted]
    expect ann.send(Server.search.mentors(type_id(ann, "Nurse"), type_id(ann, "Teacher")))
      .is_empty()
  })
}

test "an undo doesn't show the details of someone whose account is disabled" with scenarios {
  play(() => {
    (mia, ann, id) = mia_and_ann()
    (finisher, other) = each((ann, "mia"), (mia.client, "ann"))
    finish(finisher, id)
    admin = signed_in("admin")
    other_id = admin.send(Server.people.list()).first_where(it => it.name == other)?.id
      else panic("they have an account")
    admin.send(Server.people.set_disabled(other_id, true))
    expect undo_refusal(finisher, id)
      == "That can't be undone, because an account has been disabled."

    admin.send(Server.people.set_disabled(other_id, false))
    undo(finisher, id)
  })
}

test "a mentor's undo takes the place back from the youngest wait, which keeps its turn"
    with scenarios {
  play(() => {
    (mia, ann, id) = mia_and_ann()
    evas = take_place(mia, "eva")
    (bob, cy) = (joined("bob"), joined("cy"))
    for member in [bob, cy] { wait_for(member) }
    for finished in [id, evas] { finish(mia.client, finished) }
    expect [bob, cy].map(held_for) == [["mia"], ["mia"]]
    if each(false, true) { _ = cy.send(ask_call(mia)) }

    undo(mia.client, id)
    expect [bob, cy].map(held_for) == [["mia"], [""]] and [bob, cy].map(ahead_of) == [[0], [1]]
    expect conversations_of(ann).map(it => it.status) == [:accepted]
  })
}

test "a mentor's undo ends the hold on their only place, and its member keeps their turn"
    with scenarios {
  play(() => {
    (mia, _, id) = mia_and_ann(places: 1)
    bob = joined("bob")
    wait_for(bob)
    finish(mia.client, id)
    expect held_for(bob) == ["mia"]
    undo(mia.client, id)
    expect held_for(bob) == [""] and ahead_of(bob) == [0]
  })
}

test "a member who was offered their own place keeps their wait, and the offer moves on"
    with scenarios {
  play(() => {
    (mia, ann, id) = mia_and_ann()
    wait_for(ann)
    evas = take_place(mia, "eva")
    bob = joined("bob")
    wait_for(bob)
    finisher = each(ann, mia.client)
    finish(finisher, id)
    expect [ann, bob].map(held_for) == [["mia"], [""]]

    finish(mia.client, evas)
    undo(finisher, id)
    expect [ann, bob].map(held_for) == [[""], ["mia"]]
    wait(73h)
    expect ahead_of(ann) == [0]
  })
}

// ## A place that's held for someone else

const is_held = "That can't be undone while mia's remaining places are held for waiting members."

test "a member's undo doesn't take a held place, before or after it's asked for" with scenarios {
  play(() => {
    (mia, ann, id, bob, _) = bob_and_cy_waiting()
    expect undo_refusal(ann, id) == is_held
    bobs = bob.send(ask_call(mia))
    expect undo_refusal(ann, id) == is_held
    mia.client.send(Server.requests.accept(bobs, ""))
  })
}

test "a member whose undo was refused can undo once everyone has passed" with scenarios, test_tabs {
  play(() => {
    (mia, ann, _, bob, cy) = bob_and_cy_waiting()
    tab = ann.open_tab("/conversations")
    for member in [bob, cy] {
      tab.click("Undo finishing with mia")
      expect tab.is_visible(is_held)
      member.send(pass_call(mia))
      wait(1s)
    }

    tab.click("Undo finishing with mia")
    expect tab.texts(css("#under_way h3")) == ["mia"]
  })
}

test "only a member's dialog warns that the place may be held" with scenarios, test_tabs {
  play(() => {
    (mia, ann, _) = mia_and_ann(places: 1)
    (person, other) = each((ann, "mia"), (mia.client, "ann"))
    tab = person.open_tab("/conversations")
    tab.click("Finish with {other}")
    expect tab.has_text(css("dialog"), "held for another member") == (other == "mia")
  })
}

test "a member's undo may take a free place, or one that's held for their other move"
    with scenarios {
  play(() => {
    (mia, ann, id) = mia_and_ann(places: 1)
    jobs = entries(ann, [("Nurse", 2010), ("Teacher", 2014), ("Lawyer", 2018)])
    edit_profile(mia.client, it => { it.jobs = jobs })
    (bob, is_bob_waiting) = (joined("bob"), each(false, true))
    wait_for(if is_bob_waiting { bob } else { ann }, "Nurse", "Lawyer")
    finish(ann, id)
    expect held_for(ann) + held_for(bob) == ["mia"]
    if is_bob_waiting {
      edit_profile(mia.client, it => { it.places = 2 })
    }

    undo(ann, id)
    expect held_for(ann) + held_for(bob) == [if is_bob_waiting { "mia" } else { "" }]
  })
}

// `move_clock` changes the date at once, and the background task takes a moment to notice.
test "an undo leaves a place that has just come due, and takes one whose offer has just run out"
    with scenarios {
  play(() => {
    (mia, ann, id) = mia_and_ann()
    (bob, is_due) = (joined("bob"), each(true, false))
    if is_due {
      mia.client.send(Server.requests.decline(bob.send(ask_call(mia)), ""))
      wait_for(bob)
      move_clock(24h * 30 - 1h)
    } else {
      evas = take_place(mia, "eva")
      wait_for(bob)
      finish(mia.client, evas)
      move_clock(71h)
    }

    (mentor, member) = (signed_in("mia"), signed_in("ann"))
    finish(member, id)
    edit_profile(mentor, it => { it.places = 1 })
    move_clock(1h)
    if is_due { expect undo(member, id) fails e and e.message == is_held } else { undo(member, id) }
  })
}

// ## Two things at once

test "the last place goes to an undo or to a new mentee, and never to both" with scenarios {
  play(() => {
    (mia, ann, id) = mia_and_ann(places: 1)
    finish(ann, id)
    bobs = joined("bob").send(ask_call(mia))
    (is_undone, is_filled) = race(
      () => ann.post_call(Server.undoing.undo_finish(id)),
      () => mia.client.post_call(Server.requests.accept(bobs, "")),
    )

    expect is_undone != is_filled
    expect conversations_of(mia.client).count(it => it.status is :accepted) == 1
  })
}

test "a member who asks again as their mentor undoes has one open request" with scenarios {
  play(() => {
    (mia, ann, id) = mia_and_ann()
    finish(mia.client, id)
    asking_again = ask_call(mia)
    (is_undone, is_asked) = race(
      () => mia.client.post_call(Server.undoing.undo_finish(id)),
      () => ann.post_call(asking_again),
    )

    expect is_undone != is_asked
    expect conversations_of(ann).count(it => it.status is :waiting | :accepted) == 1
  })
}

test "a held place goes to its member, even if an undo comes as they ask" with scenarios {
  play(() => {
    (mia, ann, id, bob, _) = bob_and_cy_waiting()
    asking = ask_call(mia)
    expect race(() => ann.post_call(Server.undoing.undo_finish(id)), () => bob.post_call(asking))
      == (false, true)
    expect held_for(bob) == ["mia"]
  })
}

// ## Through the page

test "only whoever finished has Undo, and pressing it brings back both people's details"
    with scenarios, test_tabs {
  play(() => {
    (mia, ann, _) = mia_and_ann()
    wait(2h)
    (mias, anns) = (mia.client.open_tab("/conversations"), ann.open_tab("/conversations"))
    (own, other, name) = each((mias, anns, "ann"), (anns, mias, "mia"))
    own.click("Finish with {name}")
    expect own.screen().contains("You can undo it for 24 hours")
    own.click("Finish mentoring")
    expect own.has_text(css("#closed li"), "You can undo this until Mar 2, 2027, 11:0")
    expect becomes_true(15s, () => other.count(css("#closed li")) == 1)
    expect not other.screen().lower_ascii().contains("undo")
    expect mias.count(css("address")) == 0 and anns.count(css("address")) == 0

    own.set_network(each(:ok, :lost_reply(1)))
    own.click("Undo finishing with {name}")
    wait(45s)
    for (tab, email) in [(mias, "ann@example.com"), (anns, "mia@example.com")] {
      expect tab.count(css(".conversation")) == 1 and tab.texts(css("address p")) == [email]
      expect tab.has_text(css("#under_way hgroup"), "Nurse → Teacher · Resumed")
      expect not tab.screen().lower_ascii().contains("undo")
      expect not tab.screen().contains("already under way")
    }
  })
}

test "after 24 hours the card has no Undo, and a screen that was left open is told why"
    with scenarios, test_tabs {
  play(() => {
    (_, ann, id) = mia_and_ann()
    finish(ann, id)
    left_open = ann.open_tab("/conversations")
    move_clock(24h + 1m)
    expect not ann.open_tab("/conversations").screen().lower_ascii().contains("undo")

    left_open.click("Undo finishing with mia")
    expect left_open.is_visible("The 24 hours for undoing that have passed.")
    expect conversations_of(ann).map(it => it.status) == [:finished]
  })
}

test "an undo that finds the place filled says so, and can be tried again"
    with scenarios, test_tabs {
  play(() => {
    (mia, ann, id) = mia_and_ann(places: 1)
    finish(ann, id)
    _ = take_place(mia, "bob")
    tab = ann.open_tab("/conversations")
    tab.click("Undo finishing with mia")
    expect tab.is_visible("That can't be undone while all mia's places are taken.")

    edit_profile(mia.client, it => { it.places = 2 })
    tab.click("Undo finishing with mia")
    expect tab.texts(css("#under_way h3")) == ["mia"]
  })
}

test "the dialog says when finishing is final, and the card then has no Undo"
    with scenarios, test_tabs {
  play(() => {
    (mia, ann, id) = mia_and_ann(places: 1)
    finish(ann, id)
    undo(ann, id)
    (mias, anns) = (mia.client.open_tab("/conversations"), ann.open_tab("/conversations"))
    mias.click("Finish with ann")
    expect mias.has_text(css("dialog"), "You can undo it for 24 hours, just once, unless ann asks")
    expect not mias.has_text(css("dialog"), "final")

    anns.click("Finish with mia")
    expect anns.has_text(css("dialog"), "This time it's final")
    expect not anns.has_text(css("dialog"), "You can undo")
    anns.click("Finish mentoring")
    expect anns.count(css("#closed li")) == 1 and not anns.screen().lower_ascii().contains("undo")
  })
}

test "asking again takes Undo off the card, and a screen that missed that is told why"
    with scenarios, test_tabs {
  play(() => {
    (mia, ann, id) = mia_and_ann(places: 1)
    finish(ann, id)
    left_open = ann.open_tab("/conversations")
    left_open.set_network(:offline)
    mia.client.send(Server.requests.decline(ann.send(ask_call(mia)), ""))
    left_open.click("Undo finishing with mia")
    left_open.set_network(:ok)
    expect becomes_true(30s, () => left_open.screen().contains("there's been another request"))
    expect left_open.count(css("#closed button")) == 0 and left_open.count(css("address")) == 0
  })
}
