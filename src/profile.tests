import random
import test_tabs { BrowserTab, css }
import server/scenarios { TestClient }
import ./account { joined, signed_in }
import ./association { add_job_types, edit_profile, entries, nurse_turned_teacher, pick, type_id }
import ./main { play }
import ./job_types
import ./search

fn save_career(member: TestClient, jobs: [(Str, Int)]) {
  edit_profile(member, it => { it.jobs = entries(member, jobs) })
}

test "a career that doesn't make sense is refused, with the reason" with scenarios {
  play(() => {
    add_job_types()
    ann = joined("ann")
    expect save_career(ann, [("Nurse", 2010)]) fails e
      and e.message == "A career needs from 2 to 20 jobs."
    expect save_career(ann, [("Nurse", 2010), ("Doctor", 2009)]) fails e
      and e.message == "Job 1 ends before it starts."
    expect save_career(ann, [("Nurse", 2010), ("Nurse", 2012)]) fails e
      and e.message.starts_with("Job 2 is the same type")
    expect save_career(ann, [("Nurse", 2010), ("Doctor", 2028)]) fails e
      and e.message == "Job 1 has a year that's still to come."
    expect ann.send(Server.profile.mine()).jobs.is_empty()

    save_career(ann, [("Nurse", 2010), ("Doctor", 2027)])
    expect edit_profile(ann, it => { it.jobs[1].since = 2028 }) fails e
      and e.message == "Job 2 has a year that's still to come."
    expect edit_profile(ann, it => { it.jobs[1].type_id = "made-up" }) fails e
      and e.message == "Job 2 needs a job type from the list."
    expect edit_profile(ann, it => { it.jobs[1].id = 0 }) fails e
      and e.message.contains("sent twice")
  })
}

test "a retired type can be kept or used again in a career that has it, but in no other"
    with scenarios {
  play(() => {
    add_job_types()
    (ann, bo) = (nurse_turned_teacher("ann").client, joined("bo"))
    signed_in("admin").send(Server.job_types.set_retired(type_id(ann, "Nurse"), true))

    save_career(ann, [("Nurse", 2010), ("Doctor", 2020)])
    save_career(ann, [("Nurse", 2010), ("Doctor", 2020), ("Nurse", 2024)])
    expect save_career(bo, [("Nurse", 2010), ("Doctor", 2020)]) fails e
      and e.message == "Job 1 can't be “Nurse”, which the coordinator has retired."
  })
}

test "a form that's out of date can't undo a change from another device" with scenarios {
  play(() => {
    add_job_types()
    ann = nurse_turned_teacher("ann", places: 5).client
    opened = ann.send(Server.profile.mine())
    edit_profile(ann, it => { it.places = 1 })
    late_change = Edit.of(opened, Profile { ..opened, introduction: "Hello again." })
    expect ann.send(Server.profile.save(late_change)) fails e and e.code == "changed_elsewhere"
    expect ann.send(Server.profile.mine()).places == 1
  })
}

test "any number of mentees that's typed in the form is read back, and offered in searches"
    with scenarios, test_tabs {
  set_time_limit(2m)
  play(() => {
    add_job_types()
    (mia, ann) = (nurse_turned_teacher("mia").client, joined("ann"))
    searching = Server.search.mentors(type_id(ann, "Nurse"), type_id(ann, "Teacher"))
    tab = mia.open_tab("/career")
    for places in 1..=20 {
      tab.type("Most mentees at a time", "{places}")
      tab.click("Save")
      tab.reload()
      expect tab.value("Most mentees at a time") == "{places}"
      expect ann.send(searching).map(it => it.free_places) == [places]
    }
  })
}

test "a year counts once it has begun anywhere" {
  expect time.parse("2027-12-31T09:59:59Z").map(it => latest_year(it)) == 2027
  expect time.parse("2027-12-31T10:00:00Z").map(it => latest_year(it)) == 2028
}

// ## Through the page

fn fill_job(tab: BrowserTab, number: Int, typed: Str, since: Str, until: Str) {
  pick(tab, "Job {number}", typed)
  tab.type("Job {number} from", since)
  tab.type("Job {number} until", until)
}

test "a member enters a career, sees it drawn to scale, and finds it there later"
    with scenarios, test_tabs {
  play(() => {
    add_job_types()
    tab = joined("ann").open_tab("/career")
    expect tab.is_visible("Become a mentor")
    fill_job(tab, 1, "teach", "2007", "2012")
    fill_job(tab, 2, "train", "2014", "2017")
    tab.click("Add a job")
    fill_job(tab, 3, "ux des", "2017", "")
    tab.type("Most mentees at a time", "0")
    tab.click("Save")
    expect tab.is_visible("Choose from 1 to 20 mentees.")
    tab.type("Most mentees at a time", "3")
    tab.click("Save")

    tab.reload()
    expect not tab.is_visible("Become a mentor")
    expect tab.value("Job 2") == "Trainer" and tab.value("Most mentees at a time") == "3"
    expect tab.texts(css(".timeline p"))
      == ["Teacher 2007–2012", "Trainer 2014–2017", "UX designer 2017–now"]

    // The career spans 20 years, and the second job has the 3 that follow the first 7.
    bar = tab.attribute(css(".timeline li:nth-child(2) .bar"), "style") else ""
    expect bar.contains("margin-inline-start: 35%") and bar.contains("width: 15%")
  })
}

test "a mentor adds an earlier job, moves it into place, and removes another"
    with scenarios, test_tabs {
  play(() => {
    add_job_types()
    ann = nurse_turned_teacher("ann").client
    tab = ann.open_tab("/career")
    tab.click("Add a job")
    fill_job(tab, 3, "clinical", "2015", "2018")
    tab.click("Save")
    expect tab.has_text(css("main"), "Job 3 starts before the one above it.")

    tab.click("Move job 3")
    tab.press("up")
    tab.press("enter")
    tab.click("Remove job 1")
    tab.click("Save")
    expect ann.send(Server.profile.mine()).jobs.map(it => it.since) == [2015, 2018]
    expect tab.value("Job 1") == "Clinical researcher"
  })
}

test "a job is drawn as soon as it's filled in, before it's saved" with scenarios, test_tabs {
  set_time_limit(2m)
  play(() => {
    add_job_types()
    tab = joined("ann").open_tab("/career")
    fill_job(tab, 1, "teach", "2007", "2012")
    expect tab.texts(css(".timeline p")) == ["Teacher 2007–2012"]
  })
}

// What the fields say, in the words of the drawing.
fn jobs_in_fields(tab: BrowserTab) -> List<Text> {
  List.filled_by(tab.count(css(".job-type")), at => {
    job = "Job {at + 1}"
    (since, until) = (tab.value("{job} from"), tab.value("{job} until"))
    "{tab.value(job)} {since}–{if until == "" { "now" } else { until }}"
  })
}

fn make_random_edit(tab: BrowserTab, edit rng: random.Rng) {
  count = tab.count(css(".job-type"))
  number = 1 + rng.below(count)
  typed = ["train", "lawy", "found", "pharm"][rng.below(4)]
  (since, until) = ("{2000 + rng.below(9)}", ["", "2020", "2025"][rng.below(3)])
  match rng.below(5) {
    0 => pick(tab, "Job {number}", typed)
    1 => tab.type("Job {number} from", since)
    2 => tab.type("Job {number} until", until)
    3 if count > 1 => tab.click("Remove job {number}")
    else => {
      tab.click("Add a job")
      fill_job(tab, count + 1, typed, since, until)
    }
  }
}

test "after any edits, the drawing has just the jobs that the fields do" with scenarios, test_tabs {
  set_time_limit(2m)
  var rng = random.new(each(0..3))
  play(() => {
    add_job_types()
    tab = nurse_turned_teacher("ann").client.open_tab("/career")
    for _ in 0..12 {
      make_random_edit(tab, edit rng)
      expect tab.texts(css(".timeline p")) == jobs_in_fields(tab)
    }
  })
}

test "an unsaved career is still there after a look at the contact details"
    with scenarios, test_tabs {
  set_time_limit(2m)
  play(() => {
    add_job_types()
    tab = joined("ann").open_tab("/career")
    fill_job(tab, 1, "teach", "2007", "2012")
    fill_job(tab, 2, "train", "2012", "2017")
    tab.click("Add a job")
    fill_job(tab, 3, "ux des", "2017", "")
    tab.click("contact details")
    tab.back()
    expect jobs_in_fields(tab) == ["Teacher 2007–2012", "Trainer 2012–2017", "UX designer 2017–now"]
  })
}

test "a job type that's typed in full isn't reported as lost text" with scenarios, test_tabs {
  set_time_limit(2m)
  play(() => {
    add_job_types()
    tab = joined("ann").open_tab("/career")
    pick(tab, "Job 1", "nurse")
    expect tab.value("Job 1") == "Nurse" and not tab.screen().contains("may not have been saved")
  })
}

type Interruption = reload | link_and_back | link_and_link | closed_tab

// Returns the tab in which the person is at their career again.
fn interrupt(member: TestClient, tab: BrowserTab, interruption: Interruption) -> BrowserTab {
  match interruption {
    :reload => tab.reload()
    :link_and_back => {
      tab.click("Conversations")
      tab.back()
    }
    :link_and_link => {
      tab.click("Find")
      tab.click(css("nav a[href='/career']"))
    }
    :closed_tab => {
      tab.close()
      return member.open_tab("/career")
    }
  }

  tab
}

test "any unsaved edits outlast any way of leaving the form" with scenarios, test_tabs {
  set_time_limit(2m)
  interruption = each(Interruption.all)
  var rng = random.new(Int(interruption))
  play(() => {
    add_job_types()
    ann = nurse_turned_teacher("ann").client
    tab = ann.open_tab("/career")
    for _ in 0..8 { make_random_edit(tab, edit rng) }
    tab.type("Introduction", "Ask me about night shifts.")
    entered = jobs_in_fields(tab)

    later = interrupt(ann, tab, interruption)
    expect jobs_in_fields(later) == entered and later.texts(css(".timeline p")) == entered
    expect later.value("Introduction") == "Ask me about night shifts."
  })
}

test "a mentor who replaces a retired type by mistake can pick it again" with scenarios, test_tabs {
  set_time_limit(2m)
  play(() => {
    add_job_types()
    ann = nurse_turned_teacher("ann").client
    signed_in("admin").send(Server.job_types.set_retired(type_id(ann, "Nurse"), true))
    tab = ann.open_tab("/career")
    pick(tab, "Job 1", "doct")
    pick(tab, "Job 1", "nurs")
    expect tab.value("Job 1") == "Nurse"
  })
}

// Whether the server saves this career with one more job, which is then taken out again.
fn can_add(member: TestClient, name: Str) -> Bool {
  added = JobEntry { id: 99, type_id: type_id(member, name), since: 2026, until: none }
  edit_profile(member, it => it.jobs.push(added)) catch refusal {
    if refusal.kind is :invalid { return false }
    fail refusal
  }

  edit_profile(member, it => it.jobs.retain(job => job != added))
  true
}

test "the form offers just the job types that the server would save" with scenarios, test_tabs {
  set_time_limit(2m)
  play(() => {
    add_job_types()
    (ann, admin) = (nurse_turned_teacher("ann").client, signed_in("admin"))
    for name in ["Nurse", "Doctor"] {
      admin.send(Server.job_types.set_retired(type_id(ann, name), each(false, true)))
    }

    tab = ann.open_tab("/career")
    tab.click("Add a job")
    tab.type("Job 3", "health")
    offered = tab.texts(css("[role=option]"))
    in_health = ann.send(Server.job_types.list()).filter(it => it.field == "Health")
    expect offered == in_health.map(it => Text(it.name)).filter(name => can_add(ann, name))
  })
}
