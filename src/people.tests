import calls { ExportCall, Seen }
import test_tabs { open_tab }
import server/scenarios { TestClient, anonymous, checkpoint, wait }
import ./account { joined, mailed_code, signed_in }
import ./association { add_job_types, ask_call, nurse_turned_teacher, type_id }
import ./main { play }
import ./people
import ./reset
import ./roles { Role }
import ./requests
import ./conversations
import ./search

// Returns someone whom the admin has invited, and their account's id.
pub fn invited(name: Str, role: Role = :member) -> (TestClient, Text) {
  (admin, since) = (signed_in("admin"), checkpoint())
  admin.send(Server.people.invite(name, "{name}@example.com", role))
  anonymous().send(Server.reset.set_password(mailed_code(name, since), "a-password"))
  (signed_in(name), id_of(admin, name))
}

pub fn id_of(admin: TestClient, name: Str) -> Text {
  everyone = admin.send(Server.people.list())
  copy (everyone.first_where(it => it.email == "{name}@example.com") else panic("not listed")).id
}

// The call that an admin's page makes, if it has shown them this name for this account.
pub fn confirm_call(id: Str, name: Str) -> ExportCall<()> {
  Server.people.confirm_name(Seen.of(ShownName { id, name }))
}

test "an admin invites someone as an admin, demotes them, and disables them"
    with scenarios, test_tabs {
  play(() => {
    (office, since) = (signed_in("admin").open_tab("/account"), checkpoint())
    office.click("People")
    office.click("Invite someone")
    office.type("Their name", "ann")
    office.type("Their email", "ann@example.com")
    office.type("Their role", "admin")
    office.click("Invite")
    anonymous().send(Server.reset.set_password(mailed_code("ann", since), "a-password"))

    ann = signed_in("ann")
    expect ann.send(Server.people.list()).size == 2
    office.click("Change ann@example.com")
    office.click("Make member")
    expect ann.send(Server.people.list()) fails e and e.kind is :forbidden
    office.click("Change ann@example.com")
    office.click("Disable")
    office.click("Disable account")
    expect ann.send(Server.people.list()) fails e and e.kind is :signed_out
  })
}

test "a coordinator can't see or change accounts" with scenarios {
  play(() => {
    ((ann, _), (_, bo_id)) = (invited("ann", :coordinator), invited("bo"))
    expect ann.send(Server.people.list()) fails e and e.kind is :forbidden
    for call in [
      Server.people.invite("cy", "cy@example.com", :member),
      Server.people.set_role(bo_id, :coordinator),
      Server.people.set_disabled(bo_id, true),
      Server.people.withdraw(bo_id),
    ] {
      expect ann.send(call) fails e and e.message == "Only an admin can manage accounts."
    }
  })
}

test "an admin can disable another, even the first, but not themselves" with scenarios {
  play(() => {
    ((ann, ann_id), first) = (invited("ann", :admin), signed_in("admin"))
    ann.send(Server.people.set_disabled(id_of(ann, "admin"), true))
    expect first.send(Server.people.list()) fails e and e.kind is :signed_out
    expect ann.send(Server.people.set_disabled(ann_id, true)) fails e and e.kind is :forbidden
  })
}

test "an admin withdraws an invitation, but not once it has been taken up" with scenarios {
  play(() => {
    (admin, (_, bo_id)) = (signed_in("admin"), invited("bo"))
    admin.send(Server.people.invite("ann", "ann@example.com", :member))
    admin.send(Server.people.withdraw(id_of(admin, "ann")))
    expect admin.send(Server.people.withdraw(bo_id)) fails _
    expect admin.send(Server.people.list()).map(it => it.name) == ["Admin", "bo"]
  })
}

test "an invitation that can't be mailed is refused, and adds nobody" with scenarios {
  play(() => {
    admin = signed_in("admin")
    for address in ["ann%sales@example.com", "ann!sales@example.com"] {
      expect admin.send(Server.people.invite("Ann", address, :member)) fails e
        and e.message == "That isn't a valid email address."
    }

    expect admin.send(Server.people.list()).size == 1
    for name in ["ann/sales", "zoë"] { expect invited(name) succeeds }
  })
}

// Each ASCII character, and some others that mail treats specially, in place of the pattern's *.
fn odd_addresses(pattern: Str) -> List<Text> {
  others: List<Text> = [
    "", "..", "=?", "/.", "ë", "İ", "教", "＠", "％", "．", "。", "\u{a0}", "\u{200b}", "\u{202e}",
    "a".repeat(60), "a".repeat(250),
  ]
  pieces = List.filled_by(128, code => "{Char(u8(code))}") + others
  List.filled_by(pieces.size, at => pattern.replace("#", "{at}").replace("*", pieces[at]))
}

fn error_from(person: TestClient, call: ExportCall<()>) -> Text? {
  person.send(call) catch error { return error.message }
  none
}

test "inviting refuses just the addresses that joining does, and mails all the others"
    with scenarios {
  set_time_limit(2m)
  addresses = odd_addresses(each("*a#@x.org", "a*#@x.org", "a#*@x.org", "a#@x*y.org", "a#@x.org*"))
  play(() => {
    (admin, since) = (signed_in("admin"), checkpoint())
    refusals = addresses.map(it => error_from(admin, Server.people.invite("Ann", it, :member)))
    wait(1m)

    accepted = refusals.count(it => it is none)
    expect since.outgoing_calls("MAIL ").size == accepted
    expect admin.send(Server.people.list()).count(it => it.is_invited) == accepted
    for at, address in addresses {
      joining = Server.account.join("Ann", address, "a-password", none)
      expect (address, refusals[at]) == (address, error_from(anonymous(), joining))
    }
  })
}

test "disabling someone hides them, and closes their requests on both sides" with scenarios {
  play(() => {
    add_job_types()
    (mia, max, ann) =
      (nurse_turned_teacher("mia"), nurse_turned_teacher("max", places: 1), joined("ann"))
    (asking_mia, asking_max) = (ask_call(mia), ask_call(max))
    (_, anns_to_max) = (ann.send(asking_mia), ann.send(asking_max))
    max.client.send(Server.requests.accept(mia.client.send(asking_max), ""))

    signed_in("admin").send(Server.people.set_disabled(mia.id, true))
    expect ann.send(Server.conversations.mine()).sent.map(it => it.status) == [:waiting, :canceled]
    expect ann.send(asking_mia) fails e and e.message == "That mentor isn't taking requests."
    expect max.client.send(Server.conversations.mine()).received.all(it => it.contact is none)
    max.client.send(Server.requests.accept(anns_to_max, ""))
  })
}

test "nothing else that an admin does to a mentor's account hides them or closes a request"
    with scenarios {
  play(() => {
    add_job_types()
    (admin, mia) = (signed_in("admin"), nurse_turned_teacher("mia"))
    mia.client.send(Server.requests.accept(joined("ann").send(ask_call(mia)), ""))
    _ = joined("bo").send(ask_call(mia))
    before = mia.client.send(Server.conversations.mine())
    expect before.received.map(it => it.status) == [:waiting, :accepted]

    searching = Server.search.mentors(type_id(admin, "Nurse"), type_id(admin, "Teacher"))
    for call in [
      Server.people.set_role(mia.id, :coordinator),
      Server.people.set_role(mia.id, :member),
      confirm_call(mia.id, "mia"),
      Server.people.set_disabled(mia.id, false),
      Server.people.unconfirm_name(mia.id),
      Server.people.set_role(mia.id, :admin),
    ] {
      admin.send(call)
      expect admin.send(searching).map(it => it.id) == [mia.id]
      expect mia.client.send(Server.conversations.mine()) == before
    }
  })
}
