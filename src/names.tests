// Confirmed names, from the admin's word to each place that shows one.
import calls { Edit }
import tasks
import test_tabs { BrowserTab, css }
import server/backend
import server/scenarios {
  TestClient, anonymous, becomes_true, checkpoint, kill, start, stored_rows, wait,
}
import ./account { joined, mailed_code, rename_to, signed_in }
import ./association {
  add_job_types, ask_call, edit_profile, entries, nurse_turned_teacher, open_search,
}
import ./main { play }
import ./people { confirm_call, id_of, invited }
import ./reset
import ./state

// In the order that the accounts were made.
fn confirmed_names(admin: TestClient) -> List<Text> {
  admin.send(Server.people.list()).filter(it => it.is_name_confirmed).map(it => it.name)
}

test "only an invitation's name starts confirmed, and that goes if it's withdrawn" with scenarios {
  play(() => {
    (admin, _) = (signed_in("admin"), joined("ann"))
    expect confirmed_names(admin).is_empty()
    for name in ["Bo Chen", "Bo Chan"] {
      admin.send(Server.people.invite(name, "bo@example.com", :member))
      expect confirmed_names(admin) == [name]
    }

    expect admin.send(Server.people.invite("ann", "ann@example.com", :member)) fails _
    admin.send(Server.people.withdraw(id_of(admin, "bo")))
    expect stored_rows("confirmed_names").is_empty()
  })
}

// An earlier release's data has names, and nothing in the table of confirmations.
test "a name that was saved before there were confirmations is unconfirmed" {
  var db = state.State()
  db.names.insert("bo", "Bo Chan")
  expect not account.me(backend.fake_user("bo"), db).is_name_confirmed
}

test "an admin confirms anyone's name and takes that back, and nobody else can" with scenarios {
  play(() => {
    (admin, others) = (signed_in("admin"), [joined("ann"), invited("bo", :coordinator).0])
    _ = invited("cy", :admin)
    for person in admin.send(Server.people.list()) {
      for (call, is_confirmed) in [
        (Server.people.unconfirm_name(person.id), false),
        (confirm_call(person.id, person.name), true),
        (Server.people.unconfirm_name(person.id), false),
      ] {
        before = confirmed_names(admin)
        for other in others { expect other.send(call) fails e and e.kind is :forbidden }
        expect confirmed_names(admin) == before

        admin.send(call)
        expect confirmed_names(admin).has(person.name) == is_confirmed
      }
    }

    expect admin.send(confirm_call("made-up", "ann")) fails e and e.kind is :not_found
  })
}

test "confirming a name that has since changed is refused" with scenarios {
  play(() => {
    (admin, eve) = (signed_in("admin"), joined("eve"))
    late = confirm_call(id_of(admin, "eve"), "eve")
    for name in ["Ann Lee", "Eve", "eve ", "eve\u{200b}"] {
      rename_to(eve, name)
      expect admin.send(late) fails e and e.code == "changed_elsewhere"
      expect confirmed_names(admin).is_empty()
    }
  })
}

test "a name that's changed as it's confirmed ends unconfirmed, whichever comes first"
    with scenarios {
  set_time_limit(2m)
  play(() => {
    (admin, eve) = (signed_in("admin"), joined("eve"))
    confirming = confirm_call(id_of(admin, "eve"), "eve")
    _ = simulate(
      only: [],
      () => tasks.all(
        () => admin.post_call(confirming),
        () => eve.post_call(Server.account.rename(Edit.of("eve", "Ann Lee"))),
      ),
    )

    expect eve.send(Server.account.me()).name == "Ann Lee" and confirmed_names(admin).is_empty()
    rename_to(eve, "eve")
    expect confirmed_names(admin).is_empty()
  })
}

// ## Through the page

test "an admin confirms their own name under People, and takes that back"
    with scenarios, test_tabs {
  play(() => {
    admin = signed_in("admin")
    office = admin.open_tab("/people")
    office.click("Change admin@example.com")
    expect office.texts(css("[role=menuitem]")) == ["Confirm name"]
    office.click("Confirm name")
    office.click("Confirm this name")
    expect office.texts(css("tbody :is(th, td)"))[..2] == ["Admin", "Yes"]
    expect confirmed_names(admin) == ["Admin"]

    office.click("Change admin@example.com")
    office.click("Take back confirmation")
    expect office.texts(css("tbody :is(th, td)"))[..2] == ["Admin", "No"]
    expect confirmed_names(admin).is_empty()
  })
}

test "a name that changes while the admin is being asked isn't confirmed, even if its row has gone"
    with scenarios, test_tabs {
  set_time_limit(2m)
  play(() => {
    (admin, eve) = (signed_in("admin"), joined("eve"))
    for n in 0..30 {
      admin.send(Server.people.invite("Guest", "{n}@example.com", :member))
    }

    office = admin.open_tab("/people")
    office.click("Change eve@example.com")
    office.click("Confirm name")

    rename_to(eve, each("Ann Lee", "Zoe Lee"))  // Zoe is on the next page.
    expect becomes_true(15s, () => not office.texts(css("tbody :is(th, td)")).has("eve"))
    expect office.is_visible("Confirm the name “eve”?")
    office.click("Confirm this name")
    expect office.screen().contains("That name has just been changed, so it wasn't confirmed.")
    expect not eve.send(Server.account.me()).is_name_confirmed
  })
}

test "the renaming form warns that any change ends a confirmation" with scenarios, test_tabs {
  play(() => {
    tab = invited("ann").0.open_tab("/account")
    warning = "An admin has confirmed your name. Any change ends that, even if you change it back."
    expect tab.is_visible(warning)
    tab.click("Save name")
    expect tab.is_visible(warning)

    tab.type("Name", "Ann")
    tab.click("Save name")
    expect not tab.is_visible(warning) and tab.screen().contains("Your name isn't confirmed.")
  })
}

test "a request shows a changed name as unconfirmed, even once it's changed back"
    with scenarios, test_tabs {
  set_time_limit(2m)
  play(() => {
    add_job_types()
    (admin, mia, ann) = (signed_in("admin"), nurse_turned_teacher("mia"), joined("ann"))
    rename_to(ann, "Ann Lee")
    admin.send(confirm_call(id_of(admin, "ann"), "Ann Lee"))
    _ = ann.send(ask_call(mia))

    for (name, note) in [
      ("Ann Lee", "Name confirmed"),
      ("ann lee", "Name not confirmed"),
      ("Ann Lee", "Name not confirmed"),
    ] {
      rename_to(ann, name)
      tab = mia.client.open_tab("/conversations")
      expect tab.texts(css("h3, .name-note")) == [name, note]
      kill()
      start([])
      tab.reload()
      expect tab.texts(css("h3, .name-note")) == [name, note]
      tab.close()
    }

    expect ann.open_tab("/conversations").texts(css("h3, .name-note")) == ["mia", "Name confirmed"]
  })
}

const confirmed_notice = "Their name is confirmed by an admin."

const unconfirmed_notice =
  "Their name isn't confirmed. Anyone can choose any name, so they may not be who you think."

fn notices(tab: BrowserTab) -> List<Text> { tab.texts(css("dialog .alert")) }

test "a mentor can tell their colleague from someone who took her name, and may accept either"
    with scenarios, test_tabs {
  play(() => {
    add_job_types()
    (admin, mia) = (signed_in("admin"), nurse_turned_teacher("mia"))
    (ann, eve) = (joined("ann"), joined("eve"))
    rename_to(ann, "Ann Lee")
    admin.send(confirm_call(id_of(admin, "ann"), "Ann Lee"))
    rename_to(eve, "Ann Lee")
    for member in [ann, eve] { _ = member.send(ask_call(mia)) }

    tab = mia.client.open_tab("/conversations")
    expect tab.texts(css("h3, .name-note"))
      == ["Ann Lee", "Name not confirmed", "Ann Lee", "Name confirmed"]
    expect not tab.received_text().contains("ann@") and not tab.received_text().contains("eve@")

    tab.click(css(".conversation:last-child .primary"))
    expect notices(tab) == [confirmed_notice]
    tab.click("Cancel")
    tab.click(css(".conversation:first-child .primary"))
    expect notices(tab) == [unconfirmed_notice]
    tab.click("Accept request")
    expect tab.texts(css("#under_way address p")) == ["eve@example.com"]
  })
}

test "an invited mentor's name is confirmed until that's taken back, which leaves their rank"
    with scenarios, test_tabs {
  play(() => {
    add_job_types()
    (admin, since) = (signed_in("admin"), checkpoint())
    _ = nurse_turned_teacher("mia")
    admin.send(Server.people.invite("Bo Chan", "bo@example.com", :member))
    anonymous().send(Server.reset.set_password(mailed_code("bo", since), "a-password"))
    bo = signed_in("bo")
    edit_profile(bo, it => { it.jobs = entries(bo, [("Nurse", 2010), ("Teacher", 2018)]) })

    _ = nurse_turned_teacher("max")

    tab = open_search(joined("ann"), "Nurse", "Teacher")
    expect tab.texts(css(".mentor :is(h3, .name-note)"))
      == ["mia", "Name confirmed", "Bo Chan", "Name confirmed", "max", "Name confirmed"]
    tab.click("Ask Bo Chan")
    expect notices(tab) == [confirmed_notice]

    admin.send(Server.people.unconfirm_name(id_of(admin, "bo")))
    expect becomes_true(15s, () => notices(tab) == [unconfirmed_notice])
    wait(1s)
    tab.type("Your message", "How did you start?")
    tab.click("Send request")
    expect tab.is_visible("Waiting for their answer")
    expect tab.texts(css(".mentor :is(h3, .name-note)"))
      == ["mia", "Name confirmed", "Bo Chan", "Name not confirmed", "max", "Name confirmed"]
  })
}

test "an open dialog follows a change of name, and keeps its typing" with scenarios, test_tabs {
  play(() => {
    add_job_types()
    (mia, max) = (nurse_turned_teacher("mia"), nurse_turned_teacher("max").client)
    _ = max.send(ask_call(mia))
    (tab, button, field) = if each(true, false) {
      (open_search(mia.client, "Nurse", "Teacher"), "Ask max", "Your message")
    } else {
      (mia.client.open_tab("/conversations"), "Accept max", "Your reply (optional)")
    }

    tab.click(button)
    tab.type(field, "Some words")
    expect notices(tab) == [confirmed_notice]
    rename_to(max, "Ann Lee")
    expect becomes_true(15s, () => tab.has_text(css("dialog h2"), "Ann Lee"))
    expect notices(tab) == [unconfirmed_notice] and tab.value(field) == "Some words"
  })
}

test "the dialog for asking stops vouching for a mentor whose name it can no longer follow"
    with scenarios, test_tabs {
  play(() => {
    add_job_types()
    mia = nurse_turned_teacher("mia").client
    tab = open_search(joined("ann"), "Nurse", "Teacher")
    tab.click("Ask mia")
    edit_profile(mia, it => { it.is_listed = false })
    expect becomes_true(15s, () => notices(tab) == ["This mentor is no longer in the results."])
  })
}
