import test_tabs { css }
import server/scenarios
import ./account { joined, signed_in }
import ./association { add_job_types }
import ./main { play }

test "a mentor suggests two job types, and the coordinator adds one" with scenarios, test_tabs {
  play(() => {
    add_job_types()
    ann = joined("ann")
    anns = ann.open_tab("/career")
    for name in ["Chef", "Wizard", "nurse"] {
      anns.click("Is your job missing?")
      anns.type("Missing job type", name)
      anns.click("Suggest")
    }

    expect anns.is_visible("“Nurse” is already on the list.")

    office = signed_in("admin").open_tab("/job-types")
    expect office.texts(css(".suggestions b")) == ["Chef", "Wizard"]
    office.click("Dismiss Wizard")
    office.click("Add Chef")
    office.type("In the field", "Food")
    office.click("Add")
    expect office.count(css(".suggestions")) == 0
    expect ann.send(Server.job_types.list()).any(it => it.name == "Chef")
  })
}

test "a member has five suggestions waiting, and can't see or dismiss any" with scenarios {
  play(() => {
    ann = joined("ann")
    for name in ["A", "a", "B", "C", "D", "E"] { ann.send(Server.suggestions.suggest(name)) }
    expect ann.send(Server.suggestions.suggest("F")) fails e and e.message.contains("5 suggestions")
    joined("bo").send(Server.suggestions.suggest("F"))
    expect ann.send(Server.suggestions.list()) fails e and e.kind is :forbidden
    expect ann.send(Server.suggestions.dismiss("F")) fails e and e.kind is :forbidden
  })
}
