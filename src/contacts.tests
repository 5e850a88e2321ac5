import test_tabs
import server/scenarios
import ./account { joined }
import ./main { play }

test "a member keeps their contact details, and a blank email is their sign-in address"
    with scenarios, test_tabs {
  play(() => {
    tab = joined("ann").open_tab("/account")
    tab.type("Phone", "555 0100")
    tab.click("Save contact details")
    tab.reload()
    expect tab.value("Email") == "ann@example.com" and tab.value("Phone") == "555 0100"
  })
}

test "a contact email has to be an address" with scenarios {
  play(() => {
    change = Edit.of(ContactDetails {}, ContactDetails { email: "ask my secretary" })
    expect joined("ann").send(Server.contacts.save(change)) fails e
      and e.message == "That isn't an email address."
  })
}

test "a member whose sign-in address has a slash can save a phone number" with scenarios {
  play(() => {
    change = Edit.of(ContactDetails {}, ContactDetails { phone: "555 0100" })
    expect joined("ann/sales").send(Server.contacts.save(change))
      == ContactDetails { email: "ann/sales@example.com", phone: "555 0100" }
  })
}
