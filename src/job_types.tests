import test_tabs { css }
import server/scenarios
import ./account { joined, signed_in }
import ./main { play }
import ./people { invited }

test "a coordinator adds job types, but no name twice" with scenarios, test_tabs {
  play(() => {
    tab = invited("cora", :coordinator).0.open_tab("/job-types")
    for name in ["Teacher", " Lecturer ", "TEACHER"] {
      tab.type("Job type", name)
      tab.type("Field", "Education")
      tab.click("Add")
    }

    expect tab.is_visible("“Teacher” is already on the list.")
    expect tab.texts(css(".type-name")) == ["Lecturer", "Teacher"]
  })
}

test "a member reads the list, but can't change it" with scenarios {
  play(() => {
    (admin, ann) = (signed_in("admin"), joined("ann"))
    _ = admin.send(Server.job_types.add(Naming { name: "Nurse", field: "Health" }))
    chef = Naming { name: "Chef", field: "Food" }
    expect ann.send(Server.job_types.add(chef)) fails e and e.kind is :forbidden
    expect ann.send(Server.job_types.list()).map(it => it.name) == ["Nurse"]
  })
}
