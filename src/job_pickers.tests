// Typing a job's name, in a search and in a career.
import test_tabs { css }
import server/scenarios
import ./account { joined, signed_in }
import ./association { add_job_types, open_search, pick }
import ./job_types { Naming }
import ./main { play }
import ./waiting { nurse_turned_teacher }

fn add_types_with(names: [Str]) {
  add_job_types()
  admin = signed_in("admin")
  for name in names {
    _ = admin.send(Server.job_types.add(Naming { name, field: "Other" }))
  }
}

test "a search picks the job that was typed, and not one whose name has it inside"
    with scenarios, test_tabs {
  play(() => {
    add_types_with(["Dental nurse", "Head teacher"])
    _ = nurse_turned_teacher("mia")
    tab = open_search(joined("ann"), "nurse", " Teacher ")
    expect (tab.value("Where I am now"), tab.value("Where I hope to go")) == ("Nurse", "Teacher")
    expect tab.texts(css(".mentor h3")) == ["mia"]

    tab.type("Where I am now", "nurs")
    expect tab.texts(css("[role=option]")) == ["Dental nurse", "Nurse"]
  })
}

test "a career ignores extra spaces in a job's name" with scenarios, test_tabs {
  play(() => {
    add_job_types()
    tab = nurse_turned_teacher("mia").client.open_tab("/career")
    pick(tab, "Job 1", "Pharmacist ")
    pick(tab, "Job 2", "Data  analyst")
    expect (tab.value("Job 1"), tab.value("Job 2")) == ("Pharmacist", "Data analyst")
    tab.click("Save")
    tab.reload()
    expect tab.texts(css(".timeline b")) == ["Pharmacist", "Data analyst"]
  })
}
