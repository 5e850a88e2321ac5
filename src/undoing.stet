// Whoever finished a mentoring puts it back under way.
import calls
import server/backend { Tx, User }
import ./access
import ./account
import ./offers
import ./rules
import ./state { Request, State }

const time_to_undo = 24h

// When this user's time to undo a finish runs out, if they have any left.
pub fn deadline(request: Request, user: User, now: Moment) -> Moment? {
  until = request.changed_at + time_to_undo
  if access.is_finisher(request, user.id) and now < until { until } else { none }
}

export mutation undo_finish(edit db: State, edit tx: Tx, id: Text) {
  request = access.finish_to_undo(db, tx, id)
  if tx.now >= request.changed_at + time_to_undo {
    fail calls.invalid("The 24 hours for undoing that have passed.")
  }

  check_can_resume(db, tx, request)

  // The store's rules need this, and their proof doesn't know that the request was once accepted.
  if not db.contacts.has(request.mentor_id) { panic("accepting saves the mentor's details") }
  resumed = Request { ..request, status: :accepted, changed_at: tx.now }
  db.requests.put(id, resumed)
  offers.follow_undo(edit db, edit tx, resumed)
}

// Much can have happened since the finish. A hold gives way to a mentee, so it doesn't count here.
fn check_can_resume(db: State, tx: Tx, request: Request) {
  (member_id, mentor_id) = (request.member_id, request.mentor_id)
  if rules.is_disabled(tx, member_id) or rules.is_disabled(tx, mentor_id) {
    fail calls.invalid("That can't be undone, because an account has been disabled.")
  }

  name = account.name_of(db, request.other_person(tx.user_id))
  if access.requests_between(db, member_id, mentor_id).any(((_, other)) => other.is_open()) {
    fail calls.invalid("That can't be undone while you and {name} have another request open.")
  }

  mentor = db.mentors.get(mentor_id) else fail calls.not_found()
  if db.mentee_count(mentor_id) >= mentor.places {
    whose = if mentor_id == tx.user_id { "your" } else { "{name}'s" }
    fail calls.invalid("That can't be undone while all {whose} places are taken.")
  }
}
