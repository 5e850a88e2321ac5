// Helpers that set up an association for a scene. They name job types as people do, and not by id.
import calls { Edit, ExportCall }
import test_tabs { BrowserTab }
import server/scenarios { TestClient }
import ./account { signed_in }
import ./asking
import ./job_types
import ./people { invited }
import ./profile { JobEntry, Profile }

pub fn add_job_types() { signed_in("admin").send(Server.job_types.add_common()) }

pub fn type_id(member: TestClient, name: Str) -> Text {
  listed = member.send(Server.job_types.list())
  listed.first_where(it => it.name == name)?.id else panic("there's no such job type")
}

// Each job is a type's name and its first year, and lasts until the next one starts.
pub fn entries(member: TestClient, jobs: [(Str, Int)]) -> List<JobEntry> {
  List.filled_by(jobs.size, at => JobEntry {
    id: at,
    type_id: type_id(member, jobs[at].0),
    since: jobs[at].1,
    until: if at + 1 < jobs.size { jobs[at + 1].1 } else { none },
  })
}

pub fn edit_profile(member: TestClient, make_edit: fn(edit Profile) fails calls.CallError) {
  saved = member.send(Server.profile.mine())
  var edited = copy saved
  make_edit(edit edited)
  _ = member.send(Server.profile.save(Edit.of(saved, edited)))
}

pub data TestMentor { client: TestClient, id: Text }

pub fn new_mentor(name: Str, jobs: [(Str, Int)], places: Int = 2) -> TestMentor {
  (client, id) = invited(name)
  edit_profile(client, it => {
    it = Profile { introduction: "Hello from {name}.", jobs: entries(client, jobs), places }
  })

  TestMentor { client, id }
}

// A mentor for scenes in which the career doesn't matter.
pub fn nurse_turned_analyst(name: Str, places: Int = 2) -> TestMentor {
  new_mentor(name, [("Nurse", 2010), ("Data analyst", 2018)], places: places)
}

// Picks the first job type that a field offers for what's typed.
pub fn pick(tab: BrowserTab, field: Str, typed: Str) {
  tab.type(field, typed)
  tab.press_in(field, "enter")
}

pub fn open_search(member: TestClient, from: Str, to: Str) -> BrowserTab {
  tab = member.open_tab("/")
  pick(tab, "Where I am now", from)
  pick(tab, "Where I hope to go", to)
  tab
}

// Five mentors went from teaching to UX design, and Fay went the other way. Their best order isn't
// that of their names, of their joining, or of any one of their years.
pub fn add_teachers_and_designers() {
  add_job_types()
  _ = new_mentor("abe", [
    ("Teacher", 2020), ("Student", 2023), ("Freelancer", 2024), ("UX designer", 2026),
  ])
  _ = new_mentor("bea", [("Teacher", 2010), ("Trainer", 2014), ("UX designer", 2016)])
  _ = new_mentor("cal", [
    ("Student", 2000), ("Teacher", 2004), ("Trainer", 2019), ("UX designer", 2022),
    ("Founder", 2025),
  ])
  _ = new_mentor("dev", [("Teacher", 2005), ("UX designer", 2012)])
  _ = new_mentor("eve", [("Teacher", 2015), ("Journalist", 2020), ("UX designer", 2020)])
  _ = new_mentor("fay", [("UX designer", 2010), ("Teacher", 2024)])
}

// The call that asks a `nurse_turned_analyst` about their move.
pub fn ask_call(mentor: TestMentor, question: Str = "How did you start?") -> ExportCall<Text> {
  (from, to) = (type_id(mentor.client, "Nurse"), type_id(mentor.client, "Data analyst"))
  Server.asking.ask(mentor.id, from, to, question)
}
