// Every open page's queries run again after each save, so one that's slow for one member holds up
// everyone. These call the queries directly, on far more rows than a scene could make.
import tasks
import server/backend { fake_user }
import server/private_rows { Private }
import server/saved_state
import ./careers { Job }
import ./conversations
import ./ideas
import ./job_types
import ./offers
import ./overview
import ./search
import ./state { JobType, Mentor, Messages, Request, State, Wait }
import ./waiting

const size = 6_000

// Everyone is a mentor who made the same move. The first has asked each of the others and been
// asked by them, which takes a few years at five requests a day. Everyone waits for the way back.
fn large_association() -> State {
  var db = State()
  for name in ["nurse", "analyst"] { db.job_types.insert(name, JobType { name, field: "Work" }) }
  career: List<Job> = [
    Job { type_id: "nurse", since: 2010 },
    Job { type_id: "analyst", since: 2018 },
  ]
  for number in 0..=size {
    id = "{number}"
    db.names.insert(id, "Mentor {number}")
    db.confirm_name(id, "Mentor {number}")
    db.save_mentor(id, Mentor { introduction: "", career, places: 2, is_listed: true })
    db.waits.insert(number.zero_pad(5), Wait { member_id: id, from: "analyst", to: "nurse" })
    if number == 0 { continue }
    add_old_request(edit db, "0", id)
    add_old_request(edit db, id, "0")
  }

  db
}

fn add_old_request(edit db: State, member_id: Str, mentor_id: Str) {
  (id, at) = ("{member_id} to {mentor_id}", Moment.epoch())
  db.messages.insert(id, Private(id, Messages { question: "How?" }))
  db.requests.insert(id, Request {
    member_id,
    mentor_id,
    from: "nurse",
    to: "analyst",
    status: :withdrawn,
    asked_at: at,
    changed_at: at,
  })
}

test "a search is quick for a member who has sent many requests" {
  set_time_limit(2m)
  db = large_association()
  found = tasks.isolated(limits: tasks.Limits { cpu: :total(2s) }, () => {
    search.mentors(fake_user("0"), db, Moment.epoch(), "nurse", "analyst").size
  })

  expect found == size
}

// These are the queries that go through mentors, requests or waits.
type Query = conversations | waiting_count | ideas | job_types | search | waits | wanted

fn run(query: Query, db: State) {
  user = fake_user("0")
  match query {
    :conversations => _ = conversations.mine(user, db, Moment.epoch())
    :waiting_count => _ = conversations.waiting_count(user, db)
    :ideas => _ = ideas.near(user, db, "", "")
    :job_types => _ = job_types.list(user, db)
    :search => _ = search.mentors(user, db, Moment.epoch(), "nurse", "analyst")
    :waits => _ = waiting.mine(user, db)
    :wanted => _ = overview.wanted_moves(db)
  }
}

// A test counts CPU time in steps, so this doesn't depend on the machine. The limit is enough to
// read each row many times, but not to read each request for each mentor.
test "no query's work grows faster than the rows that there are" {
  set_time_limit(2m)
  (db, query) = (large_association(), each(Query.all))
  expect tasks.isolated(limits: tasks.Limits { cpu: :total(500ms) }, () => run(query, db)) succeeds
}

// Every writer waits for this. After a long outage, each mentor has places to offer at once.
test "settling doesn't try each wait with each mentor" {
  set_time_limit(2m)
  var db = large_association()
  for number in 0..3 * size {
    db.waits.insert("later {number.zero_pad(5)}", Wait {
      member_id: "w{number}",
      from: "nurse",
      to: "analyst",
    })
  }

  held = tasks.isolated(limits: tasks.Limits { cpu: :total(3s) }, () => {
    var settled = copy db, change = saved_state.fake_tx("", Moment.epoch(), 0)
    for _ in 0..2 { offers.settle(edit settled, edit change) }
    settled.waits.all().values().count(it => it.hold is not none)
  })

  expect held == 2 * (size + 1)
}
