// What the page's dialogs have in common.
import calls { CallError }
import test_tabs { BrowserTab, css }
import server/scenarios { becomes_true }
import ./account { joined, signed_in }
import ./association { add_job_types, ask_call, edit_profile, nurse_turned_teacher, open_search }
import ./job_types { Naming }
import ./main { play }
import ./requests
import ./suggestions

test "a dialog asks before it discards typing, and only if there is some"
    with scenarios, test_tabs {
  set_time_limit(2m)
  play(() => {
    add_job_types()
    (mia, admin) = (nurse_turned_teacher("mia"), signed_in("admin"))
    _ = joined("bo").send(ask_call(mia))
    (tab, button, field) = match each(0..6) {
      0 => (open_search(joined("ann"), "Nurse", "Teacher"), "Ask mia", "Your message")
      1 => (mia.client.open_tab("/conversations"), "Accept bo", "Your reply (optional)")
      2 => (mia.client.open_tab("/career"), "Is your job missing?", "Missing job type")
      3 => (admin.open_tab("/job-types"), "New job type", "Name")
      4 => (admin.open_tab("/job-types"), "Rename Nurse", "Name")
      else => (admin.open_tab("/people"), "Invite someone", "Their name")
    }

    tab.click(button)
    tab.press("escape")
    expect tab.count(css("dialog")) == 0

    tab.click(button)
    tab.type(field, "Some words")
    tab.press("escape")
    tab.click("Keep editing")
    for _ in 0..4 { tab.press("escape") }  // Every second one closes the question.
    expect tab.value(field) == "Some words"

    tab.press("escape")
    tab.click("Discard")
    expect tab.count(css("dialog")) == 0
  })
}

// Opens a dialog by a row's button and types in it, while someone else takes that row away.
fn check_outlasts_row(tab: BrowserTab, button: Str, field: Str, remove_row: fn() fails CallError) {
  tab.click(button)
  tab.type(field, "Some words")
  remove_row()
  expect becomes_true(15s, () => tab.count(css("button[aria-label='{button}']")) == 0)
  expect tab.count(css("dialog")) == 1 and tab.value(field) == "Some words"
}

test "every dialog that a row opens keeps its typing when that row goes" with scenarios, test_tabs {
  set_time_limit(2m)
  play(() => {
    add_job_types()
    (mia, ann, admin) = (nurse_turned_teacher("mia"), joined("ann"), signed_in("admin"))
    id = ann.send(ask_call(mia))
    mias = mia.client.open_tab("/conversations")
    check_outlasts_row(mias, "Accept ann", "Your reply (optional)", () => {
      ann.send(Server.requests.withdraw(id))
    })

    check_outlasts_row(open_search(ann, "Nurse", "Teacher"), "Ask mia", "Your message", () => {
      edit_profile(mia.client, it => { it.is_listed = false })
    })

    ann.send(Server.suggestions.suggest("Chef"))
    check_outlasts_row(admin.open_tab("/job-types"), "Add Chef", "In the field", () => {
      admin.send(Server.suggestions.dismiss("Chef"))
    })

    check_outlasts_row(admin.open_tab("/job-types"), "Rename Nurse", "Name", () => {
      for n in 0..25 {
        _ = admin.send(Server.job_types.add(Naming { name: "{n}", field: "Arts" }))
      }
    })
  })
}
