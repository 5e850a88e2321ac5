import server/scenarios { TestClient }
import ./account { joined, signed_in }
import ./association { add_job_types, edit_profile, entries, nurse_turned_analyst, type_id }
import ./main { play }
import ./job_types

fn save_career(member: TestClient, jobs: [(Str, Int)]) {
  edit_profile(member, it => { it.jobs = entries(member, jobs) })
}

test "a career that doesn't make sense is refused, with the reason" with scenarios {
  play(() => {
    add_job_types()
    ann = joined("ann")
    expect save_career(ann, [("Nurse", 2010)]) fails e
      and e.message == "A career needs from 2 to 20 jobs."
    expect save_career(ann, [("Nurse", 2010), ("Doctor", 2009)]) fails e
      and e.message == "Job 1 ends before it starts."
    expect save_career(ann, [("Nurse", 2010), ("Nurse", 2012)]) fails e
      and e.message.starts_with("Job 2 is the same type")
    expect save_career(ann, [("Nurse", 2010), ("Doctor", 2028)]) fails e
      and e.message == "Job 1 has a year that's still to come."
    expect ann.send(Server.profile.mine()).jobs.is_empty()

    save_career(ann, [("Nurse", 2010), ("Doctor", 2027)])
    expect edit_profile(ann, it => { it.jobs[1].since = 2028 }) fails e
      and e.message == "Job 2 has a year that's still to come."
    expect edit_profile(ann, it => { it.jobs[1].type_id = "made-up" }) fails e
      and e.message == "Job 2 needs a job type from the list."
    expect edit_profile(ann, it => { it.jobs[1].id = 0 }) fails e
      and e.message.contains("sent twice")
  })
}

test "a retired type stays in a career that has it, but can't be added to one" with scenarios {
  play(() => {
    add_job_types()
    (ann, bo) = (nurse_turned_analyst("ann").client, joined("bo"))
    signed_in("admin").send(Server.job_types.set_retired(type_id(ann, "Nurse"), true))

    save_career(ann, [("Nurse", 2010), ("Doctor", 2020)])
    expect save_career(bo, [("Nurse", 2010), ("Doctor", 2020)]) fails e
      and e.message == "Job 1 can't be “Nurse”, which the coordinator has retired."
  })
}

test "a year counts once it has begun anywhere" {
  expect time.parse("2027-12-31T09:59:59Z").map(it => latest_year(it)) == 2027
  expect time.parse("2027-12-31T10:00:00Z").map(it => latest_year(it)) == 2028
}
