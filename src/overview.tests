import test_tabs { css }
import server/scenarios
import ./account { joined, signed_in }
import ./association { add_job_types, ask_call, edit_profile, new_mentor, nurse_turned_analyst }
import ./main { play }
import ./requests

test "a coordinator sees the totals, and how many mentors have held each job"
    with scenarios, test_tabs {
  play(() => {
    add_job_types()
    mia = nurse_turned_analyst("mia", places: 5)
    _ = new_mentor("max", [("Nurse", 2000), ("Lecturer", 2005), ("Nurse", 2010)], places: 3)
    edit_profile(nurse_turned_analyst("mo").client, it => { it.is_listed = false })
    ids = ["ann", "bo", "cy", "di", "ed"].map(name => joined(name).send(ask_call(mia)))
    mia.client.send(Server.requests.accept(ids[0], ""))
    mia.client.send(Server.requests.decline(ids[1], ""))

    tab = signed_in("admin").open_tab("/job-types")
    expect tab.texts(css(".stats dt"))
      == ["Mentors", "Free places", "Requests waiting", "Under way"]
    expect tab.texts(css(".stats dd")) == ["2", "7", "3", "1"]
    tab.type("Search", "nurse")
    expect tab.texts(css("tbody tr > *"))[..3] == ["Nurse", "Health", "2"]

    expect signed_in("ann").send(Server.overview.totals()) fails e and e.kind is :forbidden
  })
}
