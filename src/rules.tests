// These tests break each rule on purpose. The mutations never do, so nothing else would notice if a
// rule were weakened or removed.
import ./state { JobType }

fn sample_state() -> State {
  var db = State {}
  for name in ["nurse", "analyst"] { db.job_types.insert(name, JobType { name, field: "Work" }) }
  db
}

// Returns the name of the rule that `user_id` would break by this edit, or "" if there's none.
fn broken_by(user_id: Str, role: Role = :member, make_edit: fn(edit State)) -> Text {
  before = sample_state()
  var after = copy before, tx = saved_state.fake_tx(user_id, Moment.epoch(), role.rank())
  make_edit(edit after)
  saved_state.run_rules(before, after, edit tx)
  if tx.broken_rule is some(rule) { "{rule.text()}" } else { "" }
}

test "only an admin can set someone else's name" {
  expect broken_by("ann", db => db.names.put("ann", "Ann")) == ""
  expect broken_by("bo", :admin, db => db.names.put("ann", "Ann")) == ""
  expect broken_by("bo", :coordinator, db => db.names.put("ann", "Ann")).contains("only an admin")
}

test "only a coordinator changes the job types, and nobody deletes one" {
  chef = JobType { name: "Chef", field: "Food" }
  id = each("nurse", "chef")
  expect broken_by("cy", :coordinator, db => db.job_types.put(id, chef)) == ""
  expect broken_by("cy", db => db.job_types.put(id, chef)).contains("only a coordinator")
  expect broken_by("cy", :admin, db => db.job_types.remove("nurse")).contains("never deleted")
}
