// What the page's dialogs have in common.
import test_tabs { css }
import server/scenarios
import ./account { joined, signed_in }
import ./association { add_job_types, ask_call, nurse_turned_analyst, open_search }
import ./main { play }

test "a dialog asks before it discards typing, and only if there is some"
    with scenarios, test_tabs {
  set_time_limit(2m)
  play(() => {
    add_job_types()
    (mia, admin) = (nurse_turned_analyst("mia"), signed_in("admin"))
    _ = joined("bo").send(ask_call(mia))
    (tab, button, field) = match each(0..6) {
      0 => (open_search(joined("ann"), "Nurse", "Data analyst"), "Ask mia", "Your message")
      1 => (mia.client.open_tab("/conversations"), "Accept bo", "Your reply (optional)")
      2 => (mia.client.open_tab("/career"), "Is your job missing?", "Missing job type")
      3 => (admin.open_tab("/job-types"), "New job type", "Name")
      4 => (admin.open_tab("/job-types"), "Rename Nurse", "Name")
      else => (admin.open_tab("/people"), "Invite someone", "Their name")
    }

    tab.click(button)
    tab.press("escape")
    expect tab.count(css("dialog")) == 0

    tab.click(button)
    tab.type(field, "Some words")
    tab.press("escape")
    tab.click("Keep editing")
    for _ in 0..4 { tab.press("escape") }  // Every second one closes the question.
    expect tab.value(field) == "Some words"

    tab.press("escape")
    tab.click("Discard")
    expect tab.count(css("dialog")) == 0
  })
}
