import test_tabs { css }
import server/scenarios { becomes_true }
import ./account { joined }
import ./association { add_job_types, ask_call, nurse_turned_teacher, open_search }
import ./main { play }

test "a member keeps their contact details, and a blank email is their sign-in address"
    with scenarios, test_tabs {
  play(() => {
    tab = joined("ann").open_tab("/account")
    tab.type("Phone", "555 0100")
    tab.click("Save contact details")
    tab.reload()
    expect tab.value("Email") == "ann@example.com" and tab.value("Phone") == "555 0100"
  })
}

test "a contact email has to be an address" with scenarios {
  play(() => {
    change = Edit.of(ContactDetails {}, ContactDetails { email: "ask my secretary" })
    expect joined("ann").send(Server.contacts.save(change)) fails e
      and e.message == "That isn't an email address."
  })
}

test "a member whose sign-in address has a slash can save a phone number" with scenarios {
  play(() => {
    change = Edit.of(ContactDetails {}, ContactDetails { phone: "555 0100" })
    expect joined("ann/sales").send(Server.contacts.save(change))
      == ContactDetails { email: "ann/sales@example.com", phone: "555 0100" }
  })
}

test "both dialogs show my own details, just as the other person then gets them"
    with scenarios, test_tabs {
  set_time_limit(2m)
  play(() => {
    add_job_types()
    (mia, ann) = (nurse_turned_teacher("mia").client, joined("ann"))
    var mias: List<Text> = ["mia@example.com"], anns: List<Text> = ["ann@example.com"]
    if each(false, true) {
      for (person, details) in [
        (mia, ContactDetails { email: "mia@home.example", phone: "555 0100" }),
        (ann, ContactDetails { note: "Evenings" }),
      ] {
        _ = person.send(Server.contacts.save(Edit.of(ContactDetails {}, details)))
      }

      mias = ["mia@home.example", "555 0100"]
      anns = ["ann@example.com", "Evenings"]
    }

    asking = open_search(ann, "Nurse", "Teacher")
    asking.click("Ask mia")
    expect asking.texts(css("dialog address p")) == anns
    asking.type("Your message", "How did you start?")
    asking.click("Send request")

    answering = mia.open_tab("/conversations")
    answering.click("Decline ann")
    expect answering.count(css("address")) == 0
    answering.click("Cancel")
    answering.click("Accept ann")
    expect answering.texts(css("dialog address p")) == mias
    answering.click("Accept request")

    asking.visit("/conversations")
    expect asking.texts(css("address p")) == mias and answering.texts(css("address p")) == anns
  })
}

test "an open dialog shows details that I save in another tab" with scenarios, test_tabs {
  play(() => {
    add_job_types()
    mia = nurse_turned_teacher("mia")
    _ = joined("eve").send(ask_call(mia))
    tab = mia.client.open_tab("/conversations")
    tab.click("Accept eve")
    expect tab.texts(css("dialog address p")) == ["mia@example.com"]

    details = ContactDetails { email: "mia@home.example", phone: "555 0100" }
    _ = mia.client.send(Server.contacts.save(Edit.of(ContactDetails {}, details)))
    expect becomes_true(15s, () => {
      tab.texts(css("dialog address p")) == ["mia@home.example", "555 0100"]
    })
  })
}
