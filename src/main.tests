// Scenes run the real main on a simulated network, disk and clock.
import test_tabs { BrowserTab, css, open_tab }
import server/scenarios

// `joined` is for `stet eval`.
import ./account { join_by_form, joined, sign_in_by_form, signed_in }
import ./association { pick }

// Starts the server and runs a scene.
pub fn play(scene: fn()) {
  settings: [Str] = [
    "ADMIN_EMAIL=admin@example.com",
    "ADMIN_PASSWORD=a-password",
    "SMTP={scenarios.mail_relay_address("smtp")}",
    "MAIL_FROM=app@example.com",
    "SITE_URL=https://app.example",
  ]

  scenarios.run(main, settings: settings, scene)
}

test "the example in README.md works as it's written" with scenarios, test_tabs {
  set_time_limit(2m)
  play(() => {
    tab = open_tab("/")
    sign_in_by_form(tab, "admin", "a-password")
    for label in ["Job types", "Start with some common ones"] { tab.click(label) }
    sign_out(tab)

    join_by_form(tab, "mia")
    tab.click("Your career")
    pick(tab, "Job 1", "Nurse")
    tab.type("Job 1 from", "2010")
    tab.type("Job 1 until", "2018")
    pick(tab, "Job 2", "Teacher")
    tab.type("Job 2 from", "2018")
    tab.click("Save")
    sign_out(tab)

    join_by_form(tab, "ann")
    tab.click("Find")
    pick(tab, "Where I am now", "Nurse")
    pick(tab, "Where I hope to go", "Teacher")
    expect tab.is_visible("1 mentor made this move")
    tab.click(css("button", text: "Ask for a conversation"))
    tab.type("Your message", "How did you start?")
    tab.click("Send request")
    sign_out(tab)

    sign_in_by_form(tab, "mia", "a-password")
    tab.click(css("nav a[href='/conversations']"))
    for label in ["Accept ann", "Accept request"] { tab.click(label) }
    expect tab.texts(css("address p")) == ["ann@example.com"]
    expect signed_in("ann").open_tab("/conversations").texts(css("address p"))
      == ["mia@example.com"]
  })
}

fn sign_out(tab: BrowserTab) {
  for label in ["Account menu", "Sign out"] { tab.click(label) }
}
