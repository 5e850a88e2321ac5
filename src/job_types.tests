import random
import test_tabs { css }
import server/scenarios
import ./account { joined, signed_in }
import ./main { play }
import ./people { invited }
import ./suggestions

test "a coordinator adds job types, but no name twice" with scenarios, test_tabs {
  play(() => {
    tab = invited("cora", :coordinator).0.open_tab("/job-types")
    for name in ["Teacher", " Lecturer ", "TEACHER"] {
      tab.click("New job type")
      tab.type("Name", name)
      tab.type("In the field", "Education")
      tab.click("Add")
    }

    expect tab.is_visible("“Teacher” is already on the list.")
    tab.click("Cancel")
    expect tab.texts(css(".type-name")) == ["Lecturer", "Teacher"]
  })
}

test "a coordinator starts from the common types, and renames and retires one"
    with scenarios, test_tabs {
  play(() => {
    tab = signed_in("admin").open_tab("/job-types")
    tab.click("Start with some common ones")
    tab.click("Rename Accountant")
    tab.type("Name", "nurse")
    tab.click("Save")
    expect tab.is_visible("“Nurse” is already on the list.")
    tab.type("Name", "Auditor")
    tab.click("Save")
    expect tab.texts(css(".type-name"))[..2] == ["Auditor", "Consultant"]

    tab.click("Retire Auditor")
    expect tab.is_visible("Retired")
    tab.click("Restore Auditor")
    expect not tab.is_visible("Retired")
  })
}

test "the common types leave alone those that are there already" with scenarios {
  play(() => {
    admin = signed_in("admin")
    _ = admin.send(Server.job_types.add(Naming { name: "nurse", field: "Care" }))
    for _ in 0..2 { admin.send(Server.job_types.add_common()) }
    listed = admin.send(Server.job_types.list())
    expect listed.size == 31 and listed.count(it => it.field == "Care") == 1
  })
}

test "a member reads the list, but can't change it" with scenarios {
  play(() => {
    (admin, ann) = (signed_in("admin"), joined("ann"))
    (nurse, chef) =
      (Naming { name: "Nurse", field: "Health" }, Naming { name: "Chef", field: "Food" })
    id = admin.send(Server.job_types.add(nurse))
    expect ann.send(Server.job_types.add(chef)) fails e and e.kind is :forbidden
    expect ann.send(Server.job_types.add_common()) fails e and e.kind is :forbidden
    expect ann.send(Server.job_types.rename(id, Edit.of(nurse, chef))) fails e
      and e.kind is :forbidden
    expect ann.send(Server.job_types.set_retired(id, true)) fails e and e.kind is :forbidden
    expect ann.send(Server.job_types.list()).map(it => it.name) == ["Nurse"]
  })
}

test "a renaming goes on when someone else's new type moves its row to the next page"
    with scenarios, test_tabs {
  play(() => {
    admin = signed_in("admin")
    admin.send(Server.job_types.add_common())
    tab = invited("cora", :coordinator).0.open_tab("/job-types")
    expect tab.texts(css(".type-name")).last() == "Account manager"
    tab.click("Rename Account manager")
    tab.type("Name", "Client manager")
    _ = admin.send(Server.job_types.add(Naming { name: "Actor", field: "Arts" }))
    scenarios.wait(5s)
    tab.click("Save")
    expect admin.send(Server.job_types.list()).any(it => it.name == "Client manager")
  })
}

test "a doubled space doesn't make a second type with the same name" with scenarios {
  play(() => {
    admin = signed_in("admin")
    admin.send(Server.job_types.add_common())
    again = Naming { name: "Data  analyst", field: "Technology" }
    expect admin.send(Server.job_types.add(again)) fails e
      and e.message == "“Data analyst” is already on the list."
  })
}

// ## Names that look alike

const spaces: [Str] = [" ", "  ", "\u{a0}", "\t", "\n", " \u{2009}"]
const invisibles: [Str] = ["\u{200b}", "\u{200e}", "\u{2060}", "\u{feff}", "\u{ad}", "\u{0}"]

// Spells an ASCII name in another way, which a reader would take for the same.
fn respelled(name: Str, edit rng: random.Rng) -> Text {
  var spelling = ""
  for char in name.chars {
    if rng.below(8) == 0 { spelling.add(invisibles[rng.below(invisibles.size)]) }
    choices: List<Text> = if char == ' ' {
      spaces.map(it => Text(it))
    } else {
      ["{char}", "{char}".upper_ascii()]
    }

    spelling.add(choices[rng.below(choices.size)])
  }

  spelling
}

test "no route takes another spelling of a name that's on the list" with scenarios {
  var rng = random.new(each(0..3))
  play(() => {
    (admin, ann) = (signed_in("admin"), joined("ann"))
    names = common_jobs.by_field.flat_map(((_, in_field)) => in_field)
    for name in names {
      _ = admin.send(Server.job_types.add(Naming {
        name: respelled(name, edit rng),
        field: "Work",
      }))
    }

    chef = Naming { name: "Chef", field: "Work" }
    id = admin.send(Server.job_types.add(chef))
    for name in names {
      again = Naming { name: respelled(name, edit rng), field: "Work" }
      refusal = "is already on the list."
      expect admin.send(Server.job_types.add(again)) fails e and e.message.ends_with(refusal)
      expect admin.send(Server.job_types.rename(id, Edit.of(chef, again))) fails e
        and e.message.ends_with(refusal)
      expect ann.send(Server.suggestions.suggest(again.name)) fails e
        and e.message.ends_with(refusal)
    }

    admin.send(Server.job_types.add_common())
    expect admin.send(Server.job_types.list()).size == names.size + 1
  })
}

test "a name has to have something that shows" with scenarios {
  play(() => {
    (admin, name) = (signed_in("admin"), each("\u{200e}", " \u{ad} "))
    expect admin.send(Server.job_types.add(Naming { name, field: "Work" })) fails e
      and e.message == "Enter a name."
    expect admin.send(Server.suggestions.suggest(name)) fails e and e.message == "Enter a name."
  })
}

test "all the spellings of a suggestion are one, which any of them settles" with scenarios {
  var rng = random.new(each(0..3))
  play(() => {
    (admin, ann) = (signed_in("admin"), joined("ann"))
    for _ in 0..4 {
      ann.send(Server.suggestions.suggest(respelled("Head of school", edit rng)))
    }

    expect admin.send(Server.suggestions.list()).size == 1

    naming = Naming { name: respelled("Head of school", edit rng), field: "Work" }
    _ = admin.send(Server.job_types.add(naming))
    expect admin.send(Server.suggestions.list()).is_empty()
  })
}
