// These tests break each rule on purpose. The mutations never do, so nothing else would notice if a
// rule were weakened or removed.
import server/members
import server/private_rows { Private }
import ./careers { Job }
import ./state {
  Contact, database, Hold, JobType, Mentor, Messages, OfferMail, Request, Status, Suggestion, Wait,
}

// Mia has two places. Ann and Bo are her mentees, and Cy is waiting. She has declined Di.
// Max has a place free, and went back to nursing. Mo is on a break. Neither has contact details.
fn sample_state() -> State {
  var db = State()
  for name in ["nurse", "analyst"] { db.job_types.insert(name, JobType { name, field: "Work" }) }
  db.save_mentor("mia", mentor())
  round_trip: List<Job> = mentor().career + [Job { type_id: "nurse", since: 2020 }]
  db.save_mentor("max", Mentor { ..mentor(places: 1), career: round_trip })
  db.save_mentor("mo", Mentor { ..mentor(), is_listed: false })
  for id in ["mia", "ann", "bo", "cy", "di", "ed"] { add_contact(edit db, id) }
  add_request(edit db, "ann", request("ann", :accepted))
  add_request(edit db, "bo", request("bo", :accepted))
  add_request(edit db, "cy", request("cy", :waiting))
  add_request(edit db, "di", request("di", :declined))
  add_request(edit db, "di to max", new_request("di", "max"))
  db
}

fn add_contact(edit db: State, id: Str) {
  db.contacts.put(id, Private(id, Contact { email: "{id}@work.example" }))
}

fn add_request(edit db: State, id: Str, added: Request) {
  db.requests.put(id, added)
  write(edit db, id, "How?", "")
}

fn write(edit db: State, id: Str, question: Str, reply: Str) {
  db.messages.put(id, Private(id, Messages { question, reply }))
}

fn request(member_id: Str, status: Status) -> Request {
  at = Moment.epoch()
  Request {
    member_id,
    mentor_id: "mia",
    from: "nurse",
    to: "analyst",
    status,
    asked_at: at,
    changed_at: at,
  }
}

// A request as this user would save it, which names them if it's finished.
fn changed_by(user_id: Str, changed: Request) -> Request {
  Request {
    ..changed,
    finished_by: if changed.status is :finished { some(Text(user_id)) } else { none },
  }
}

fn mentor(places: Int = 2, last_job: Str = "analyst") -> Mentor {
  career: List<Job> = [
    Job { type_id: "nurse", since: 2010 },
    Job { type_id: last_job, since: 2018 },
  ]
  Mentor { introduction: "", career, places, is_listed: true }
}

// Returns the name of the rule that `user_id` would break by this edit, or "" if there's none.
fn broken_by(user_id: Str, role: Role = :member, make_edit: fn(edit State)) -> Text {
  broken_from(sample_state(), user_id, role, make_edit)
}

fn broken_from(before: State, user_id: Str, role: Role, make_edit: fn(edit State)) -> Text {
  var after = copy before, tx = saved_state.fake_tx(user_id, Moment.epoch(), role.rank())
  make_edit(edit after)
  saved_state.run_rules(before, after, edit tx)
  if tx.broken_rule is some(rule) { "{rule.text()}" } else { "" }
}

test "only an admin can set someone else's name" {
  expect broken_by("ann", db => db.names.put("ann", "Ann")) == ""
  expect broken_by("bo", :admin, db => db.names.put("ann", "Ann")) == ""
  expect broken_by("bo", :coordinator, db => db.names.put("ann", "Ann")).contains("only an admin")
}

// Ann's name is confirmed, and Eve's isn't.
fn broken_by_naming(user_id: Str, role: Role, make_edit: fn(edit State)) -> Text {
  var before = State()
  before.names.put("ann", "Ann")
  before.names.put("eve", "Eve")
  before.confirm_name("ann", "Ann")
  broken_from(before, user_id, role, make_edit)
}

test "only an admin confirms a name, or takes that back" {
  (user_id, role) = (each("ann", "eve", "bo"), each(Role.all))
  for broken in [
    broken_by_naming(user_id, role, db => db.confirm_name("eve", "Eve")),
    broken_by_naming(user_id, role, db => db.unconfirm_name("ann")),
    broken_by_naming(user_id, role, db => {
      db.names.put(user_id, "Bo")
      db.confirm_name(user_id, "Bo")
    }),
  ] {
    expect if role is :admin { broken == "" } else { broken.contains("only an admin confirms") }
  }
}

test "a confirmation is of the name that the account has now, and ends when that changes" {
  for broken in [
    broken_by_naming("al", :admin, db => db.confirm_name("eve", "Ann")),
    broken_by_naming("al", :admin, db => db.confirm_name("nobody", "Ann")),
    broken_by_naming("al", :admin, db => db.names.remove("ann")),
    broken_by_naming("ann", :member, db => db.names.put("ann", "ann")),
  ] {
    expect broken.contains("has now")
  }

  expect broken_by_naming("ann", :member, db => {
    db.names.put("ann", "ann")
    db.unconfirm_name("ann")
  }) == ""
}

test "only their owner changes contact details" {
  contact = Private("ann", Contact { email: "ann@example.com" })
  expect broken_by("ann", db => db.contacts.put("ann", contact)) == ""
  expect broken_by("bo", :admin, db => db.contacts.put("ann", contact)).contains("their owner")
}

test "only a coordinator changes the job types, and nobody deletes one" {
  chef = JobType { name: "Chef", field: "Food" }
  id = each("nurse", "chef")
  expect broken_by("cy", :coordinator, db => db.job_types.put(id, chef)) == ""
  expect broken_by("cy", db => db.job_types.put(id, chef)).contains("only a coordinator")
  expect broken_by("cy", :admin, db => db.job_types.remove("nurse")).contains("never deleted")
}

test "the store refuses a second job type with one name, even if that's retired" {
  (id, is_retired) = (each("new", "analyst"), each(false, true))
  for name in ["NURSE", "nur\u{ad}se", "Chef"] {
    added = JobType { name, field: "Health", is_retired }
    broken = broken_by("cy", :coordinator, db => db.job_types.put(id, added))
    expect if name == "Chef" { broken == "" } else { broken.contains("same name") }
  }
}

test "a member only adds suggestions, in their own name" {
  anns = Suggestion { name: "Chef", member_id: "ann" }
  expect broken_by("ann", db => db.suggestions.put("chef", anns)) == ""
  expect broken_by("bo", db => db.suggestions.put("chef", anns)).contains("adds suggestions")
}

test "only a mentor changes their own profile" {
  expect broken_by("mia", db => db.save_mentor("mia", mentor(places: 9))) == ""
  expect broken_by(
    "bo",
    each(Role.member, Role.admin),
    db => db.save_mentor("mia", mentor(places: 9)),
  ).contains("their own profile")
}

// Gives a member, a mentor and a bystander an account each, and adds the request "open".
fn between_accounts(edit tx: Tx, status: Status, disabled: Str) -> (State, Request) {
  ids = ["member", "mentor", "bystander"].map(name => {
    added = members.add_account(edit tx, "{name}@example.com", members.no_password(), database)
    if name == disabled {
      members.disable(edit tx, added.id, members.allowed_by_app(), database)
    }

    copy added.id
  })

  open = Request { ..request(ids[0], status), mentor_id: ids[1] }
  var db = sample_state()
  db.save_mentor(open.mentor_id, mentor())
  add_request(edit db, "open", open)
  (db, open)
}

test "only an admin hides a mentor or cancels a request, and only for a disabled account" {
  (role, disabled) = (each(Role.all), each("member", "mentor", "bystander", "nobody"))
  var tx = saved_state.fake_tx("al", Moment.epoch(), role.rank())
  (before, open) = between_accounts(edit tx, each(Status.waiting, Status.accepted), disabled)

  var after = copy before
  may_admin = match each(0..4) {
    0 => {
      after.hide_mentor(open.mentor_id)
      disabled == "mentor"
    }
    1 => {
      after.requests.put("open", Request { ..open, status: :canceled })
      disabled is "member" | "mentor"
    }
    2 => {
      after.save_mentor(open.mentor_id, Mentor { ..mentor(places: 9), is_listed: false })
      false
    }
    else => {
      status = each(Status.declined, Status.withdrawn, Status.finished)
      after.requests.put("open", changed_by("al", Request { ..open, status }))
      false
    }
  }

  saved_state.run_rules(before, after, edit tx)
  expect (tx.broken_rule is none) == (role is :admin and may_admin)
}

test "a career uses only job types from the list" {
  expect broken_by("mia", db => db.save_mentor("mia", mentor(last_job: "chef")))
    .contains("from the list")
}

fn new_request(member_id: Str, mentor_id: Str) -> Request {
  Request { ..request(member_id, :waiting), mentor_id }
}

fn broken_by_asking(user_id: Str, asked: Request) -> Text {
  broken_by(user_id, db => add_request(edit db, "new", asked))
}

test "a member asks in their own name, of someone else who made the move" {
  fair = new_request("ed", "max")
  expect broken_by_asking("ed", fair) == ""
  expect broken_by_asking("max", new_request("max", "max")).contains("own name")
  for unfair in [
    new_request("flo", "max"),
    Request { ..fair, status: :finished },
    Request { ..fair, finished_by: "ed" },
    Request { ..fair, member_has_undone: true },
    Request { ..fair, mentor_has_undone: true },
    Request { ..fair, mentor_id: "ann" },
    Request { ..fair, from: "nurse", to: "nurse" },
    Request { ..new_request("ed", "mia"), from: "analyst", to: "nurse" },
  ] {
    expect broken_by_asking("ed", unfair).contains("own name")
  }
}

test "a mentor isn't asked while on a break or full" {
  expect broken_by_asking("ed", new_request("ed", each("mo", "mia"))).contains("on a break or full")
}

test "a request has the times when it was made and last changed" {
  (fair, wrong) = (new_request("ed", "max"), each(Moment.epoch() - 1s, Moment.epoch() + 1s))
  expect broken_by_asking("ed", Request { ..fair, asked_at: wrong }).contains("the times")
  expect broken_by_asking("ed", Request { ..fair, changed_at: wrong }).contains("the times")

  declined = request("cy", :declined)
  expect broken_by("mia", db => db.requests.put("cy", declined)) == ""
  expect broken_by("mia", db => db.requests.put("cy", Request { ..declined, changed_at: wrong }))
    .contains("the times")
}

test "a member can't write the reply as they ask" {
  broken = broken_by("ed", db => {
    add_request(edit db, "new", new_request("ed", "max"))
    write(edit db, "new", "How?", "Gladly")
  })

  expect broken.contains("own message")
}

// Gives the request that `member_id` made this status and these messages, in one change.
fn broken_by_writing(
  user_id: Str,
  member_id: Str,
  status: Status,
  question: Str,
  reply: Str,
) -> Text {
  broken_by(user_id, :admin, db => {
    db.requests.put(member_id, changed_by(user_id, request(member_id, status)))
    write(edit db, member_id, question, reply)
  })
}

test "a mentor replies only as they answer, and leaves the question as it was" {
  expect broken_by_writing("mia", "cy", :declined, "How?", "Sorry") == ""
  expect broken_by_writing("mia", "cy", :declined, "Why?", "Sorry").contains("own message")
  expect broken_by_writing("mia", "ann", :finished, "How?", "Sorry").contains("own message")
  expect broken_by_writing("cy", "cy", :withdrawn, "How?", "Sorry").contains("own message")
}

test "a mentor who is an admin can't reply as they disable the member" {
  var tx = saved_state.fake_tx("", Moment.epoch(), Role.admin.rank())
  (before, open) = between_accounts(edit tx, :waiting, disabled: "member")
  saved_state.act_as(edit tx, open.mentor_id)

  var after = copy before
  after.requests.put("open", Request { ..open, status: :canceled })
  write(edit after, "open", "How?", "Sorry")
  saved_state.run_rules(before, after, edit tx)
  expect tx.broken_rule is some(rule) and "{rule.text()}".contains("own message")
}

test "nobody rewrites, deletes or hands over a message" {
  id = each("ann", "cy", "di")
  for user_id in [id, "mia", "bo"] {
    expect broken_by(user_id, :admin, db => write(edit db, id, "Why?", "")).contains("own message")
    expect broken_by(user_id, :admin, db => write(edit db, id, "How?", "No"))
      .contains("own message")
    expect broken_by(user_id, :admin, db => db.messages.remove(id)).contains("own message")

    handed_over = Private("bo", Messages { question: "How?" })
    expect broken_by(user_id, :admin, db => db.messages.put(id, handed_over))
      .contains("own message")
  }
}

// Tries this change of status on the request that `member_id` made.
fn may_set(user_id: Str, member_id: Str, status: Status) -> Bool {
  changed = changed_by(user_id, request(member_id, status))
  broken = broken_by(user_id, db => db.requests.put(member_id, changed))
  not broken.contains("only moves forward")
}

test "only the mentor answers, only the member withdraws, and either finishes" {
  answer = each(Status.accepted, Status.declined)
  expect may_set("mia", "cy", answer) and not may_set("cy", "cy", answer)
  expect may_set("cy", "cy", :withdrawn) and not may_set("mia", "cy", :withdrawn)
  expect may_set(each("mia", "ann"), "ann", :finished) and not may_set("bo", "ann", :finished)
}

test "a request is never reopened, deleted or handed to someone else" {
  expect not may_set(each("mia", "di"), "di", each(Status.waiting, Status.accepted))
  expect broken_by("mia", db => db.requests.remove("di")).contains("only moves forward")
  expect broken_by("mia", db => db.requests.put("cy", request("ed", :declined)))
    .contains("only moves forward")
}

// Who may take Cy's request to Mia from one status to another. Al is an admin, and Bo a
// coordinator. No account is disabled, so nobody may cancel it. If it's finished, that was before
// there was Undo.
table may_change(was: Status, status: Status) -> List<Text> {
  :waiting  | :accepted or :declined => ["mia"]
  :waiting  | :withdrawn             => ["cy"]
  :accepted | :finished              => ["cy", "mia"]
  _         | _                      => []
}

test "each change of status is left to just the right people, and a closed request to nobody" {
  (was, status) = (each(Status.all), each(Status.all))
  if was == status { return }
  var before = sample_state()
  before.requests.remove("bo")  // This leaves a place for Cy.
  before.requests.put("cy", request("cy", was))

  var allowed = List<Text>()
  for (id, role) in [("cy", Role.member), ("mia", :member), ("bo", :coordinator), ("al", :admin)] {
    changed = changed_by(id, request("cy", status))
    broken = broken_from(before, id, role, db => db.requests.put("cy", changed))
    if broken == "" { allowed.push(id) }
  }

  expect allowed == may_change(was, status)
}

test "a finish names whoever made it, and no other change names anyone" {
  for finished_by in [none, some("mia")] {
    finished = Request { ..request("ann", :finished), finished_by }
    expect broken_by("ann", db => db.requests.put("ann", finished)).contains("right person")
  }

  withdrawn = Request { ..request("cy", :withdrawn), finished_by: "cy" }
  expect broken_by("cy", db => db.requests.put("cy", withdrawn)).contains("right person")
}

// Ann's request to Mia, once this person has undone finishing it.
fn resumed_by(finisher: Str) -> Request {
  with_undos(
    Request { ..ended_by(finisher), status: :accepted },
    (finisher == "ann", finisher == "mia"),
  )
}

fn with_undos(changed: Request, undos: (Bool, Bool)) -> Request {
  Request { ..changed, member_has_undone: undos.0, mentor_has_undone: undos.1 }
}

fn ended_by(finisher: Str) -> Request { changed_by(finisher, request("ann", :finished)) }

test "only whoever finished can undo that, within 24 hours, and nothing else is reopened" {
  (finisher, age, status) = (each("ann", "mia"), each(24h - 1ms, 24h), each(Status.all))
  if status is :waiting | :accepted { return }
  var before = sample_state()
  before.requests.put("ann", Request {
    ..ended_by(finisher),
    status,
    changed_at: Moment.epoch() - age,
  })

  for user_id in ["ann", "mia", "al"] {
    resumed = with_undos(resumed_by(finisher), (user_id == "ann", user_id == "mia"))
    broken = broken_from(before, user_id, :admin, db => db.requests.put("ann", resumed))
    may_undo = user_id == finisher and age < 24h and status is :finished
    expect if may_undo { broken == "" } else { broken.contains("right person") }
  }
}

test "an undo is recorded, and nobody has a second or is given theirs back" {
  pairs = [(false, false), (false, true), (true, false), (true, true)]
  (who, earlier, saved) = (each("ann", "mia"), each(pairs), each(pairs))
  (finished, resumed) = (ended_by(who), resumed_by(who))
  (has_undone, recorded) = if who == "ann" {
    (earlier.0, (true, earlier.1))
  } else {
    (earlier.1, (earlier.0, true))
  }

  for (was, changed, is_fair) in [
    (finished, resumed, not has_undone and saved == recorded),
    (resumed, finished, saved == earlier),
  ] {
    var before = sample_state()
    before.requests.put("ann", with_undos(was, earlier))
    broken =
      broken_from(before, who, :member, db => db.requests.put("ann", with_undos(changed, saved)))
    expect if is_fair { broken == "" } else { broken.contains("undo a finish once") }
  }
}

test "an undo overrides no request that was made or changed later" {
  (finisher, status) = (each("ann", "mia"), each(Status.declined, :withdrawn, :finished, :canceled))
  (other_id, after_finish, mentor_id) = (each("a", "z"), each(0ms, 1ms), each("mia", "max"))
  var before = sample_state()
  before.requests.put("ann", ended_by(finisher))
  add_request(edit before, other_id, Request {
    ..request("ann", status),
    mentor_id,
    changed_at: Moment.epoch() + after_finish,
  })

  broken =
    broken_from(before, finisher, :member, db => db.requests.put("ann", resumed_by(finisher)))
  is_later = mentor_id == "mia" and (other_id == "z" or after_finish > 0ms)
  expect if is_later { broken.contains("no later request") } else { broken == "" }
}

test "an undo doesn't resume a mentoring with a disabled account" {
  disabled = each("member", "mentor", "bystander")
  var tx = saved_state.fake_tx("", Moment.epoch(), 0)
  (sample, finished) = between_accounts(edit tx, :finished, disabled)
  finisher = each(finished.member_id, finished.mentor_id)
  saved_state.act_as(edit tx, finisher)

  var before = copy sample
  add_contact(edit before, finished.mentor_id)
  before.requests.put("open", Request { ..finished, finished_by: finisher })
  var after = copy before
  after.requests.put("open", Request {
    ..finished,
    status: :accepted,
    finished_by: finisher,
    member_has_undone: finisher == finished.member_id,
    mentor_has_undone: finisher == finished.mentor_id,
  })

  saved_state.run_rules(before, after, edit tx)
  expect (tx.broken_rule is none) == (disabled == "bystander")
}

test "an undo writes no message, and ends no wait" {
  var before = sample_state()
  before.requests.put("ann", ended_by("mia"))
  before.waits.put("first", wait_by("ann"))
  is_writing = each(false, true)
  broken = broken_from(before, "mia", :member, db => {
    db.requests.put("ann", resumed_by("mia"))
    if is_writing { write(edit db, "ann", "How?", "Again") } else { db.waits.remove("first") }
  })

  expect broken.contains(if is_writing { "own message" } else { "keeps its turn" })
}

// No claim can tell `add_unique` from `add`, and only that guards rows which another release saved.
test "the store refuses a second request to a mentor just if both are open" {
  (first, second) = (each(Status.all), each(Status.all))
  var db = State()
  db.requests.insert("first", request("ann", first))
  expect db.requests.has_conflict("second", request("ann", second))
    == (first is :waiting | :accepted and second is :waiting | :accepted)
  for other in [request("bo", second), new_request("ann", "max"), new_request("mia", "ann")] {
    expect not db.requests.has_conflict("second", other)
  }
}

test "no mentor has more mentees than they stated" {
  expect broken_by("mia", db => db.requests.put("cy", request("cy", :accepted)))
    .contains("more mentees")
  expect broken_by("mia", db => db.save_mentor("mia", mentor(places: 1))).contains("more mentees")
  expect broken_by("mia", db => state.remove_mentor(edit db, "mia")).contains("more mentees")
}

test "a request comes with its messages, and with a way to reach each person" {
  expect broken_by("ed", db => db.requests.put("new", new_request("ed", "max")))
    .contains("comes with")
  expect broken_by_asking("flo", new_request("flo", "max")).contains("comes with")

  accepted = Request { ..new_request("di", "max"), status: :accepted }
  has_contact = each(false, true)
  broken = broken_by("max", db => {
    if has_contact { add_contact(edit db, "max") }
    db.requests.put("di to max", accepted)
  })

  expect if has_contact { broken == "" } else { broken.contains("comes with") }
}

test "a private row stays under its owner's id" {
  handed_over = Private("bo", Contact { email: "ann@example.com" })
  expect broken_by("ann", db => db.contacts.put("ann", handed_over)).contains("private row")
  expect broken_by("ann", db => db.contacts.remove("ann")).contains("private row")
}

// ## Waiting lists

fn wait_by(member_id: Str) -> Wait { Wait { member_id, from: "nurse", to: "analyst" } }

test "a member waits in their own name, for up to five moves between known jobs" {
  fair = wait_by("ed")
  expect broken_by("ed", db => db.waits.put("new", fair)) == ""
  for unfair in [
    wait_by("di"),
    Wait { ..fair, to: "nurse" },
    Wait { ..fair, from: "chef" },
    Wait { ..fair, to: "chef" },
  ] {
    expect broken_by("ed", :admin, db => db.waits.put("new", unfair)).contains("up to five moves")
  }

  var before = sample_state()
  others = each(4, 5)
  for number in 0..others {
    before.waits.put("{number}", Wait { ..fair, to: "{number}" })
  }

  broken = broken_from(before, "ed", :member, db => db.waits.put("new", fair))
  expect if others == 4 { broken == "" } else { broken.contains("up to five moves") }
}

test "nobody else ends a wait, and nobody hands it over or changes its move" {
  var before = sample_state()
  member_id = each("ann", "cy")  // Ann was accepted for that move, but not by this change.
  before.requests.put("ann", Request {
    ..request("ann", :accepted),
    changed_at: Moment.epoch() - 1s,
  })

  before.waits.put("first", wait_by(member_id))
  expect broken_from(before, member_id, :member, db => db.waits.remove("first")) == ""
  expect broken_from(before, each("mia", "al", ""), :admin, db => db.waits.remove("first"))
    .contains("keeps its turn")
  for changed in [wait_by("ed"), Wait { ..wait_by(member_id), from: "analyst", to: "nurse" }] {
    expect broken_from(before, member_id, :member, db => db.waits.put("first", changed))
      .contains("keeps its turn")
  }
}

test "a mentor who accepts a member ends only their wait for that move" {
  var before = sample_state()
  before.requests.remove("bo")  // This leaves a place for Cy.
  before.waits.put("same", wait_by("cy"))
  before.waits.put("other", Wait { ..wait_by("cy"), from: "analyst", to: "nurse" })
  (ended, status) = (each("same", "other"), each(Status.accepted, Status.declined))
  broken = broken_from(before, "mia", :member, db => {
    db.requests.put("cy", request("cy", status))
    db.waits.remove(ended)
  })

  expect (broken == "") == (ended == "same" and status is :accepted)
}

fn wait_with_hold(member_id: Str, mentor_id: Str) -> Wait {
  Wait { ..wait_by(member_id), hold: Hold { mentor_id, until: Moment.epoch() + 1h } }
}

test "only the member whom a place is held for can ask for it" {
  var before = sample_state()
  before.waits.put("first", wait_with_hold("ed", "max"))
  asker = each("ed", "bo")
  broken = broken_from(before, asker, :member, db => {
    add_request(edit db, "new", new_request(asker, "max"))
  })

  expect if asker == "ed" { broken == "" } else { broken.contains("held for another") }
}

test "mentees and held places together fit the number that a mentor stated" {
  var before = sample_state()
  add_contact(edit before, "max")
  before.save_mentor("mia", mentor(places: 3))
  before.waits.put("first", wait_with_hold("ed", "mia"))
  before.waits.put("second", wait_by("di"))
  expect broken_from(before, "", :member, db => db.waits.put("second", wait_with_hold("di", "max")))
    == ""
  for broken in [
    broken_from(before, "", :member, db => db.waits.put("second", wait_with_hold("di", "mia"))),
    broken_from(before, "", :member, db => db.waits.put("second", wait_with_hold("di", "nobody"))),
    broken_from(before, "mia", :member, db => db.save_mentor("mia", mentor(places: 2))),
    broken_from(before, "mia", :member, db => db.requests.put("cy", request("cy", :accepted))),
  ] {
    expect broken.contains("held places")
  }
}

test "only a mentor's own undo takes a place that's held for someone else" {
  (finisher, holder, left) = (each("ann", "mia"), each("ann", "cy"), each(0ms, 1ms))
  hold = Hold { mentor_id: "mia", until: Moment.epoch() + left, request_id: each(none, some("cy")) }
  var before = sample_state()
  before.requests.put("ann", ended_by(finisher))
  before.waits.put("first", Wait { ..wait_by(holder), hold })
  broken = broken_from(before, finisher, :member, db => {
    db.requests.put("ann", resumed_by(finisher))
    db.waits.put("first", wait_by(holder))
  })

  is_taken = finisher == "ann" and holder == "cy" and left > 0ms
  expect if is_taken { broken.contains("no member takes") } else { broken == "" }
}

test "the store refuses a member's second wait for a move, or second hold with a mentor" {
  var db = State()
  db.waits.put("first", wait_with_hold("ed", "max"))
  expect db.waits.has_conflict("second", wait_by("ed"))
  expect db.waits.has_conflict("second", Wait { ..wait_with_hold("ed", "max"), to: "chef" })
  expect not db.waits.has_conflict("second", Wait { ..wait_with_hold("ed", "mia"), to: "chef" })
  expect not db.waits.has_conflict("second", wait_with_hold("di", "max"))
}

test "time ends a wait only once its offer has been missed" {
  (until, request_id) = (Moment.epoch() + each(0s, 1ms), each(none, some("cy")))
  var before = sample_state()
  before.waits.put("first", Wait {
    ..wait_by("ed"),
    hold: Hold { mentor_id: "max", until, request_id },
  })

  broken = broken_from(before, "", :member, db => db.waits.remove("first"))
  expect (broken == "") == (until == Moment.epoch() and request_id is none)
}

test "the quiet time after an offer's mail is never cut short" {
  pair: (Text, Text) = ("ed", "max")
  left = each(0ms, 1ms)
  last = OfferMail { quiet_until: Moment.epoch() + left, offer_until: Moment.epoch() }
  var before = sample_state()
  before.offer_mails.put(pair, last)
  sooner = OfferMail { ..last, quiet_until: last.quiet_until - 1ms }
  for broken in [
    broken_from(before, "", :member, db => db.offer_mails.remove(pair)),
    broken_from(before, "", :member, db => db.offer_mails.put(pair, sooner)),
  ] {
    expect if left > 0ms { broken.contains("quiet time") } else { broken == "" }
  }
}
