// Typing a job's name, in a search and in a career.
import random
import test_tabs { css }
import unicode
import server/scenarios
import ./account { joined, signed_in }
import ./association { add_job_types, nurse_turned_teacher, open_search, pick }
import ./job_types { Naming }
import ./main { play }

fn add_types_with(names: [Str]) {
  add_job_types()
  admin = signed_in("admin")
  for name in names {
    _ = admin.send(Server.job_types.add(Naming { name, field: "Other" }))
  }
}

test "a search picks the job that was typed, and not one whose name has it inside"
    with scenarios, test_tabs {
  play(() => {
    add_types_with(["Dental nurse", "Head teacher"])
    _ = nurse_turned_teacher("mia", places: 1)
    tab = open_search(joined("ann"), "nurse", " Teacher ")
    expect (tab.value("Where I am now"), tab.value("Where I hope to go")) == ("Nurse", "Teacher")
    expect tab.texts(css(".mentor h3")) == ["mia"]

    tab.type("Where I am now", "nurs")
    expect tab.texts(css("[role=option]")) == ["Dental nurse", "Nurse"]
  })
}

test "a career ignores extra spaces in a job's name" with scenarios, test_tabs {
  play(() => {
    add_job_types()
    tab = nurse_turned_teacher("mia", places: 1).client.open_tab("/career")
    pick(tab, "Job 1", "Pharmacist ")
    pick(tab, "Job 2", "Data  analyst")
    expect (tab.value("Job 1"), tab.value("Job 2")) == ("Pharmacist", "Data analyst")
    tab.click("Save")
    tab.reload()
    expect tab.texts(css(".timeline b")) == ["Pharmacist", "Data analyst"]
  })
}

// Each of these is inside another, or is like it but for an accent or a space. A coordinator can
// save a doubled space too.
const close_names: [Str] = [
  "Dental nurse", "Nurse tutor", "Acting head teacher", "Head  teacher", "Café owner", "Cafe owner",
  "Caregiver", "Care giver", "Allied health", "Health", "Главный врач", "Врач",
]

fn retyped(name: Str, edit rng: random.Rng) -> Text {
  spaces: [Str] = ["", " ", "  ", "\u{a0}"]
  var typed = Text(spaces[rng.below(4)])
  for at, word in unicode.words(name) {
    if at > 0 { typed.add(spaces[1 + rng.below(3)]) }
    typed.add([Text(word), unicode.lower(word), unicode.upper(word)][rng.below(3)])
  }

  typed + spaces[rng.below(4)]
}

test "every job is picked by its own name, in any case and with any extra spaces"
    with scenarios, test_tabs {
  set_time_limit(3m)
  (path, field) = each(("/", "Where I hope to go"), ("/career", "Job 1"))
  var rng = random.new(each(0..2))
  play(() => {
    add_types_with(close_names)
    ann = joined("ann")
    tab = ann.open_tab(path)
    for job in ann.send(Server.job_types.list()) {
      tab.type(field, retyped(job.name, edit rng))
      expect tab.texts(css("[role=option]")).first() == unicode.words(job.name).join(" ")
      tab.press_in(field, "enter")
      expect tab.value(field) == job.name
    }

    // The others keep their order: by name, with those that are only in that field last.
    tab.type(field, retyped("Health", edit rng))
    expect tab.texts(css("[role=option]"))
      == ["Health", "Allied health", "Clinical researcher", "Doctor", "Nurse", "Pharmacist"]
  })
}
