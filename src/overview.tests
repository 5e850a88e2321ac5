import test_tabs { css }
import server/scenarios
import ./account { joined, rename_to, signed_in }
import ./association {
  add_job_types, ask_call, edit_profile, new_mentor, nurse_turned_teacher, take_place, wait_for,
}
import ./main { play }
import ./job_types { Naming }
import ./people { invited }
import ./requests
import ./roles { Role }

test "a coordinator sees the totals, and how many mentors have held each job"
    with scenarios, test_tabs {
  play(() => {
    add_job_types()
    mia = nurse_turned_teacher("mia", places: 5)
    _ = new_mentor("max", [("Nurse", 2000), ("Lecturer", 2005), ("Nurse", 2010)], places: 3)
    edit_profile(nurse_turned_teacher("mo").client, it => { it.is_listed = false })
    ids = ["ann", "bo", "cy", "di", "ed"].map(name => joined(name).send(ask_call(mia)))
    mia.client.send(Server.requests.accept(ids[0], ""))
    mia.client.send(Server.requests.decline(ids[1], ""))

    tab = signed_in("admin").open_tab("/job-types")
    expect tab.texts(css(".stats dt"))
      == ["Mentors", "Free places", "Requests waiting", "Under way"]
    expect tab.texts(css(".stats dd")) == ["2", "7", "3", "1"]
    tab.type("Search", "nurse")
    expect tab.texts(css("tbody tr > *"))[..3] == ["Nurse", "Health", "2"]

    expect signed_in("ann").send(Server.overview.totals()) fails e and e.kind is :forbidden
  })
}

test "a coordinator sees the wanted moves, most wanted first, and a member is refused"
    with scenarios, test_tabs {
  play(() => {
    add_job_types()
    tab = invited("clerk", :coordinator).0.open_tab("/")
    tab.click("Wanted")
    expect tab.is_visible("Nobody is waiting for a move.")

    _ = take_place(nurse_turned_teacher("mia", places: 1), "eve")
    wait_for(joined("cy"), "Lawyer", "Doctor")
    for name in ["ann", "bob"] { wait_for(joined(name)) }
    wait_for(joined("dee"), "Doctor", "Lawyer")
    tab.reload()
    expect tab.texts(css("tbody tr > *")).chunks(4).map(row => row.join(" "))
      == ["Nurse Teacher 2 1", "Doctor Lawyer 1 0", "Lawyer Doctor 1 0"]

    ann = signed_in("ann")
    expect ann.send(Server.overview.wanted()) fails e and e.kind is :forbidden
    expect not ann.open_tab("/").is_visible("Wanted")
  })
}

test "wanted moves tie by name in any case, and count each listed mentor once" with scenarios {
  play(() => {
    add_job_types()
    (admin, ann) = (signed_in("admin"), joined("ann"))
    _ = admin.send(Server.job_types.add(Naming { name: "baker", field: "Food" }))
    for (from, to) in [
      ("Nurse", "Teacher"), ("Nurse", "baker"), ("Nurse", "Doctor"), ("baker", "Teacher"),
    ] {
      wait_for(ann, from, to)
    }

    _ = new_mentor("max", [("Nurse", 2000), ("Teacher", 2005), ("Nurse", 2010), ("Teacher", 2015)])
    _ = new_mentor("fay", [("Teacher", 2000), ("Nurse", 2005)])
    edit_profile(nurse_turned_teacher("mo", places: 1).client, it => { it.is_listed = false })
    expect admin.send(Server.overview.wanted()).map(it => "{it.from} {it.to} {it.mentor_count}")
      == ["baker Teacher 0", "Nurse baker 0", "Nurse Doctor 0", "Nurse Teacher 1"]
  })
}

test "the top bar has room for the link to the wanted moves" with scenarios, test_tabs {
  set_time_limit(2m)
  play(() => {
    add_job_types()
    mia = nurse_turned_teacher("mia")
    _ = joined("ann").send(ask_call(mia))
    signed_in("admin").send(Server.people.set_role(mia.id, each(Role.coordinator, Role.admin)))
    rename_to(mia.client, "Mia Featherstonehaugh-Smith")
    tab = mia.client.open_tab("/wanted")
    for width in [770, 1160, 1280] {
      tab.resize(width, 600)
      last_link = tab.bounding_box(css("nav > a:last-child"))
      expect last_link.x + last_link.width <= tab.bounding_box("Account menu").x
    }
  })
}
