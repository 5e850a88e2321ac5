// Helpers that set up an association for a scene. They name job types as people do, and not by id.
// The move is Nurse → Teacher, unless another is named.
import calls { Edit, ExportCall }
import tasks
import test_tabs { BrowserTab }
import server/scenarios { Reply, TestClient }
import ./account { joined, signed_in }
import ./asking
import ./job_types
import ./people { invited }
import ./profile { JobEntry, Profile }
import ./requests
import ./waiting

// ## Mentors and searches

pub fn add_job_types() { signed_in("admin").send(Server.job_types.add_common()) }

pub fn type_id(member: TestClient, name: Str) -> Text {
  listed = member.send(Server.job_types.list())
  listed.first_where(it => it.name == name)?.id else panic("there's no such job type")
}

// Each job is a type's name and its first year, and lasts until the next one starts.
pub fn entries(member: TestClient, jobs: [(Str, Int)]) -> List<JobEntry> {
  List.filled_by(jobs.size, at => JobEntry {
    id: at,
    type_id: type_id(member, jobs[at].0),
    since: jobs[at].1,
    until: if at + 1 < jobs.size { jobs[at + 1].1 } else { none },
  })
}

pub fn edit_profile(member: TestClient, make_edit: fn(edit Profile) fails calls.CallError) {
  saved = member.send(Server.profile.mine())
  var edited = copy saved
  make_edit(edit edited)
  _ = member.send(Server.profile.save(Edit.of(saved, edited)))
}

pub data TestMentor { client: TestClient, id: Text }

pub fn new_mentor(name: Str, jobs: [(Str, Int)], places: Int = 2) -> TestMentor {
  (client, id) = invited(name)
  edit_profile(client, it => {
    it = Profile { introduction: "Hello from {name}.", jobs: entries(client, jobs), places }
  })

  TestMentor { client, id }
}

// A mentor for scenes in which the career doesn't matter.
pub fn nurse_turned_teacher(name: Str, places: Int = 2) -> TestMentor {
  new_mentor(name, [("Nurse", 2010), ("Teacher", 2018)], places: places)
}

// Picks the first job type that a field offers for what's typed.
pub fn pick(tab: BrowserTab, field: Str, typed: Str) {
  tab.type(field, typed)
  tab.press_in(field, "enter")
}

pub fn open_search(member: TestClient, from: Str, to: Str) -> BrowserTab {
  tab = member.open_tab("/")
  pick(tab, "Where I am now", from)
  pick(tab, "Where I hope to go", to)
  tab
}

// Five mentors went from teaching to UX design, and Fay went the other way. Their best order isn't
// that of their names, of their joining, or of any one of their years.
pub fn add_teachers_and_designers() {
  add_job_types()
  _ = new_mentor("abe", [
    ("Teacher", 2020), ("Student", 2023), ("Freelancer", 2024), ("UX designer", 2026),
  ])
  _ = new_mentor("bea", [("Teacher", 2010), ("Trainer", 2014), ("UX designer", 2016)])
  _ = new_mentor("cal", [
    ("Student", 2000), ("Teacher", 2004), ("Trainer", 2019), ("UX designer", 2022),
    ("Founder", 2025),
  ])
  _ = new_mentor("dev", [("Teacher", 2005), ("UX designer", 2012)])
  _ = new_mentor("eve", [("Teacher", 2015), ("Journalist", 2020), ("UX designer", 2020)])
  _ = new_mentor("fay", [("UX designer", 2010), ("Teacher", 2024)])
}

// ## Requests

pub fn ask_call(
  mentor: TestMentor,
  question: Str = "How?",
  from: Str = "Nurse",
  to: Str = "Teacher",
) -> ExportCall<Text> {
  Server.asking.ask(mentor.id, type_id(mentor.client, from), type_id(mentor.client, to), question)
}

// Gives one of a mentor's places to a new member, and returns their request's id.
pub fn take_place(mentor: TestMentor, name: Str) -> Text {
  id = joined(name).send(ask_call(mentor))
  mentor.client.send(Server.requests.accept(id, ""))
  id
}

// Mia has accepted Ann. Returns the two, and their request's id.
pub fn mia_and_ann(places: Int = 2) -> (TestMentor, TestClient, Text) {
  add_job_types()
  (mia, ann) = (nurse_turned_teacher("mia", places: places), joined("ann"))
  id = ann.send(ask_call(mia))
  mia.client.send(Server.requests.accept(id, "Gladly"))
  (mia, ann, id)
}

// ## Waiting lists

pub fn wait_for(member: TestClient, from: Str = "Nurse", to: Str = "Teacher") {
  member.send(Server.waiting.join(type_id(member, from), type_id(member, to)))
}

pub fn stop_waiting(member: TestClient, from: Str = "Nurse", to: Str = "Teacher") {
  member.send(Server.waiting.leave(type_id(member, from), type_id(member, to)))
}

// How many are ahead of this member, for each of their waits.
pub fn ahead_of(member: TestClient) -> List<Int> {
  member.send(Server.waiting.mine()).map(it => it.ahead)
}

// For each of this member's waits, the name of the mentor whose place is held for it, or "".
pub fn held_for(member: TestClient) -> List<Text> {
  member.send(Server.waiting.mine()).map(it => it.held?.mentor_name else "")
}

pub fn pass_call(mentor: TestMentor, from: Str = "Nurse") -> ExportCall<()> {
  Server.waiting.pass(type_id(mentor.client, from), type_id(mentor.client, "Teacher"), mentor.id)
}

// Ann, Bob and Cy wait in that order, and then Mia enters the move with one place.
pub fn three_waiting_for_mia() -> (TestClient, TestClient, TestClient, TestMentor) {
  add_job_types()
  (ann, bob, cy) = (joined("ann"), joined("bob"), joined("cy"))
  for member in [ann, bob, cy, ann] { wait_for(member) }
  expect [ann, bob, cy].map(ahead_of) == [[0], [1], [2]]
  (ann, bob, cy, nurse_turned_teacher("mia", places: 1))
}

// Ann has just finished, and Mia's one place is held for Bob. Cy waits behind him.
pub fn bob_and_cy_waiting() -> (TestMentor, TestClient, Text, TestClient, TestClient) {
  (mia, ann, id) = mia_and_ann(places: 1)
  (bob, cy) = (joined("bob"), joined("cy"))
  for member in [bob, cy] { wait_for(member) }
  ann.send(Server.requests.finish(id))
  expect [bob, cy].map(held_for) == [["mia"], [""]]
  (mia, ann, id, bob, cy)
}

// ## Calls that may be refused

// Any other failure, such as a broken rule's 500, fails the test.
pub fn is_saved(send: fn() fails calls.CallError) -> Bool {
  send() catch refusal {
    if refusal.kind is :invalid | :forbidden | :not_found { return false }
    fail refusal
  }

  true
}

// Sends both calls at the same time, and says which were saved. Any other has to be refused, and
// not left to a rule's 500 or the index's 409.
pub fn race(first: concurrent fn() -> Reply, second: concurrent fn() -> Reply) -> (Bool, Bool) {
  leader = each(0, 1)
  statuses = simulate(only: [], () => {
    tasks.map_index(2, at => if at == leader { first().status() } else { second().status() })
  })

  expect statuses.all(it => it is 200 | 400)
  (statuses[leader] == 200, statuses[1 - leader] == 200)
}
