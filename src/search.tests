import test_tabs { css }
import server/scenarios { TestClient, anonymous, kill, start }
import ./account { joined, signed_in }
import ./association {
  add_job_types, add_teachers_and_designers, edit_profile, entries, new_mentor,
  nurse_turned_teacher, open_search, pick, type_id,
}
import ./main { play }
import ./people { invited }

test "a member sees who made the move, best first, with the steps between"
    with scenarios, test_tabs {
  play(() => {
    add_teachers_and_designers()
    tab = open_search(joined("ann"), "Teacher", "UX designer")
    expect tab.is_visible("5 mentors made this move")
    expect tab.texts(css(".mentor h3")) == ["dev", "cal", "eve", "bea", "abe"]
    expect tab.texts(css(".mentor hgroup p")) == [
      "1 step · arrived in 2012 · Name confirmed",
      "2 steps · arrived in 2022 · Name confirmed",
      "2 steps · arrived in 2020 · Name confirmed",
      "2 steps · arrived in 2016 · Name confirmed",
      "3 steps · arrived in 2026 · Name confirmed",
    ]

    // The route leaves out the jobs before and after the move, and the whole career has them.
    cal = ".mentor:nth-child(2)"
    expect tab.texts(css("{cal} .route li"))
      == ["Teacher 2004–2019", "Trainer 2019–2022", "UX designer 2022–2025"]
    tab.click(css("{cal} summary"))
    expect tab.texts(css("{cal} .outside b")) == ["Student", "Founder"]
    expect tab.texts(css("{cal} .goal b")) == ["UX designer"]

    tab.click("Swap the two jobs")
    tab.reload()
    expect tab.value("Where I am now") == "UX designer" and tab.texts(css(".mentor h3")) == ["fay"]
  })
}

test "mentors who tie are in the order that they joined, and not that of their names or careers"
    with scenarios {
  play(() => {
    add_job_types()
    var tied: List<TestClient> = [joined("di"), invited("fay").0, joined("bo")]
    kill()
    start([])
    tied += [invited("ed").0, joined("al"), joined("cy")]
    for at in [3, 5, 0, 4, 2, 1] {
      jobs = entries(tied[at], [("Nurse", 2010 + at % 3), ("Teacher", 2018)])
      edit_profile(tied[at], it => { it.jobs = jobs })
    }

    ann = joined("ann")
    found = ann.send(Server.search.mentors(type_id(ann, "Nurse"), type_id(ann, "Teacher")))
    expect found.map(it => it.name) == ["di", "fay", "bo", "ed", "al", "cy"]
  })
}

test "the map has a line for each way there, which picks those who took it"
    with scenarios, test_tabs {
  play(() => {
    add_teachers_and_designers()
    tab = open_search(joined("ann"), "Teacher", "UX designer")
    expect tab.texts(css(".map > b")) == ["Teacher", "UX designer"]
    expect tab.texts(css(".line small")) == ["1 mentor", "2 mentors", "1 mentor", "1 mentor"]
    expect tab.texts(css(".station")) == ["Trainer", "Journalist", "Student", "Freelancer"]
    widths = [1, 2, 3, 4].map(
      line => tab.attribute(css(".out path:nth-child({line})"), "stroke-width") else ""
    )
    expect widths == ["4", "6", "4", "4"]

    tab.click("By way of Trainer: 2 mentors")
    expect tab.texts(css(".mentor h3")) == ["cal", "bea"]
    tab.click("Directly: 1 mentor")
    expect tab.texts(css(".mentor h3")) == ["dev"] and tab.has_text(css("main"), "Showing 1 of 5.")
    tab.click("Show everyone")
    expect tab.count(css(".mentor")) == 5
  })
}

test "the map draws the six shortest ways, and the list has everyone" with scenarios, test_tabs {
  play(() => {
    add_teachers_and_designers()
    for job in ["Doctor", "Lawyer", "Nurse"] {
      _ = new_mentor(job.lower_ascii(), [("Teacher", 2000), (job, 2005), ("UX designer", 2010)])
    }

    tab = open_search(joined("ann"), "Teacher", "UX designer")
    expect tab.has_text(css("figcaption"), "These are the 6 shortest of 7 ways there.")
    expect tab.texts(css(".station")) == ["Trainer", "Journalist", "Doctor", "Lawyer", "Nurse"]
    expect tab.count(css(".mentor")) == 8
  })
}

test "a card says how long a way of two steps or more took" with scenarios, test_tabs {
  play(() => {
    add_teachers_and_designers()
    _ = new_mentor("gus", [("Teacher", 2000), ("Trainer", 2009), ("UX designer", 2010)])
    tab = open_search(joined("ann"), "Teacher", "UX designer")
    expect tab.texts(css(".mentor h3")) == ["dev", "cal", "eve", "bea", "gus", "abe"]
    expect tab.count(css(".mentor:first-child .length")) == 0
    expect tab.texts(css(".length")) == [
      "The way took 3 years.",
      "The way took under a year.",
      "The way took 2 years.",
      "The way took 1 year.",
      "The way took 3 years.",
    ]
  })
}

// A mentor who went from teaching to UX design, and held this many jobs in all.
pub fn add_long_way(job_count: Int) {
  between: List<Str> = [
    "Trainer", "Operations manager", "Clinical researcher", "Customer support", "Career break",
    "Research scientist", "Software engineer", "Graphic designer",
  ]

  _ = new_mentor("ida", List.filled_by(job_count, at => {
    name = if at == 0 {
      "Teacher"
    } else if at == job_count - 1 {
      "UX designer"
    } else {
      between[(at - 1) % between.size]
    }

    (name, 2000 + at)
  }))
}

test "the map labels the direct line, and draws only jobs as stations" with scenarios, test_tabs {
  play(() => {
    add_job_types()
    _ = new_mentor("dev", [("Teacher", 2005), ("UX designer", 2012)])
    add_long_way(10)
    tab = open_search(joined("ann"), "Teacher", "UX designer")
    expect tab.texts(css(".line .aside")) == ["Direct move", "6 more"]
    expect tab.texts(css(".station")) == ["Trainer", "Graphic designer"]
  })
}

// Each job draws the line to the next from its own corner, along its whole width or height.
test "a line leads into every job of a route but the first, at any width"
    with scenarios, test_tabs {
  set_time_limit(3m)
  job_count = each(3, 10, 20)
  play(() => {
    add_job_types()
    add_long_way(job_count)
    tab = open_search(joined("ann"), "Teacher", "UX designer")
    for width in [390, 700, 1000, 1280, 1920] {
      tab.resize(width, 2400)
      jobs = tab.bounding_boxes(css(".route li"))
      expect jobs.size == job_count and not tab.overflows_horizontally(css(".route"))

      is_across = jobs[0].y == jobs[1].y
      for at in 1..job_count {
        (from, to) = (jobs[at - 1], jobs[at])
        gap = if is_across { to.x - from.x - from.width } else { to.y - from.y - from.height }
        expect gap.abs() < 1.0 and if is_across { to.y == from.y } else { to.x == from.x }
      }
    }
  })
}

test "a search with no answer says why" with scenarios, test_tabs {
  play(() => {
    ann = joined("ann")
    expect ann.open_tab("/").is_visible("The coordinator hasn't listed any job types yet.")
    add_job_types()
    _ = nurse_turned_teacher("mia")
    tab = open_search(ann, "Teacher", "Nurse")
    expect tab.is_visible("No mentor has made that move yet.")
    pick(tab, "Where I am now", "Nurse")
    expect tab.is_visible("Choose two different jobs.")
  })
}

test "a long list of mentors is shown ten at a time" with scenarios, test_tabs {
  play(() => {
    add_job_types()
    for number in 1..=11 { _ = nurse_turned_teacher("mentor{number}") }
    tab = open_search(joined("ann"), "Nurse", "Teacher")
    expect tab.count(css(".mentor")) == 10
    tab.click("Show more mentors")
    expect tab.texts(css(".mentor h3")) == List.filled_by(11, i => "mentor{i + 1}")
    expect not tab.is_visible("Show more mentors")
  })
}

test "a retired type can be searched for only while a mentor has it" with scenarios, test_tabs {
  play(() => {
    add_job_types()
    _ = new_mentor("mia", [("Nurse", 2010), ("Data analyst", 2018)])
    admin = signed_in("admin")
    for name in ["Data analyst", "Data scientist"] {
      admin.send(Server.job_types.set_retired(type_id(admin, name), true))
    }

    tab = joined("ann").open_tab("/")
    tab.type("Where I hope to go", "data")
    expect tab.texts(css("[role=option]")) == ["Data analyst"]
  })
}

test "a mentor isn't found by a visitor, by themselves, or during a break" with scenarios {
  play(() => {
    add_job_types()
    (mia, ann) = (nurse_turned_teacher("mia").client, joined("ann"))
    searching = Server.search.mentors(type_id(ann, "Nurse"), type_id(ann, "Teacher"))
    expect ann.send(searching).size == 1 and mia.send(searching).is_empty()
    expect anonymous().send(searching) fails e and e.kind is :signed_out
    edit_profile(mia, it => { it.is_listed = false })
    expect ann.send(searching).is_empty()
  })
}
