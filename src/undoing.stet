// Whoever finished a mentoring puts it back under way. `finish_to_undo` has every reason to refuse.
import calls
import server/backend { Tx, User }
import ./access
import ./account
import ./fairness
import ./requests
import ./rules
import ./state { Request, State, Wait }
import ./wait_changes
import ./offers

const time_to_undo = 24h

export mutation undo_finish(edit db: State, edit tx: Tx, id: Text) {
  // The store's rules would also hold if every undo were refused, so this says just when one is.
  // The holds that count are those that are left once they've been settled.
  claim if not may_undo(old db, old tx, id) { fails and identical(db, old db) }
  claim if fails and may_undo(old db, old tx, id) {
    db.differs_only_in_waits(old db) and is_kept_out_by_holds(db, id, tx.user_id)
  }

  claim if succeeds { is_resumed(old db, db, id, tx) }
  claim if succeeds { fairness.holds_fit(db) and can_have_mentee(db, id) }

  // Nobody loses what they wrote, another request, or their turn on a waiting list.
  claim identical(db.messages, old db.messages) and identical(db.contacts, old db.contacts)
  claim db.requests.differs_only_at(old db.requests, id)
  claim every key: Text {
    if succeeds {
      fairness.keeps_turn((old db.waits).row(key), db.waits.row(key), tx.now)
    }
  }

  claim if succeeds { spares_other_holds(old db, db, id, tx) }

  finished = finish_to_undo(edit db, edit tx, id)
  resumed = resume(edit db, tx, id, finished)
  wait_changes.after_undo(edit db, edit tx, resumed)
}

// Returns the finished mentoring, or else refuses with the first of these reasons that applies.
fn finish_to_undo(edit db: State, edit tx: Tx, id: Str) -> Request {
  request = access.own_request(db, tx, id)
  if request.status is :accepted { fail calls.invalid("That mentoring is already under way.") }
  if request.status is not :finished { fail calls.invalid("Only finishing can be undone.") }
  if request.finished_by is none {
    fail calls.invalid("That mentoring was finished before there was a way to undo it.")
  }

  if not access.is_finisher(request, tx.user_id) {
    fail calls.forbidden("Only the person who finished can undo that.")
  }

  if has_undone(request, tx.user_id) {
    fail calls.invalid("You've already undone finishing that mentoring once.")
  }

  if open_until(request, tx.now) is none {
    fail calls.invalid("The 24 hours for undoing that have passed.")
  }

  (member_id, mentor_id) = (request.member_id, request.mentor_id)
  if rules.is_disabled(tx, member_id) or rules.is_disabled(tx, mentor_id) {
    fail calls.invalid("That can't be undone, because an account has been disabled.")
  }

  name = account.name_of(db, request.other_person(tx.user_id))
  if has_later_request(db, id, request) {
    fail calls.invalid(
      "That can't be undone, because there's been another request between you and {name}."
    )
  }

  if requests.is_full(db, mentor_id) {
    whose = if mentor_id == tx.user_id { "your" } else { "{name}'s" }
    fail calls.invalid("That can't be undone while all {whose} places are taken.")
  }

  if access.may_take_held_place(request, tx.user_id) { return request }

  // A hold may have only just come due, or run out.
  offers.settle(edit db, edit tx)
  if db.places_open_to(member_id, mentor_id) <= 0 {
    fail calls.invalid(
      "That can't be undone while {name}'s remaining places are held for waiting members."
    )
  }

  request
}

// Saves the mentoring as under way, and the caller's one undo as used.
fn resume(edit db: State, tx: Tx, id: Str, finished: Request) -> Request {
  // It takes at most one place, and leaves every hold in force that was.
  claim db.room(finished.mentor_id) >= (old db).room(finished.mentor_id) - 1
  claim every wait: Wait {
    if (old db.requests).row(id)?.status == :finished {
      rules.has_hold_in_force(db, wait, tx.now) == rules.has_hold_in_force(old db, wait, tx.now)
    }
  }

  // The store's rules need this, and their proof doesn't know that the request was once accepted.
  if not db.contacts.has(finished.mentor_id) { panic("accepting saves the mentor's details") }
  resumed = Request {
    ..finished,
    status: :accepted,
    changed_at: tx.now,
    member_has_undone: finished.member_has_undone or tx.user_id == finished.member_id,
    mentor_has_undone: finished.mentor_has_undone or tx.user_id == finished.mentor_id,
  }

  db.requests.put(id, resumed)
  proof state.one_request_adds_one_mentee(old db, db, id, finished.mentor_id)
  resumed
}

// ## What a card shows

// When this user's time to undo a finish runs out, if they have any left.
pub fn deadline(db: State, id: Str, request: Request, user: User, now: Moment) -> Moment? {
  if not access.is_finisher(request, user.id) { return none }
  until = try open_until(request, now)
  if is_final(db, id, request, user) { none } else { until }
}

// Whether a finish by this user is beyond undoing, however soon they try.
pub fn is_final(db: State, id: Str, request: Request, user: User) -> Bool {
  has_undone(request, user.id) or has_later_request(db, id, request)
}

// ## The limits on undoing

// The end of the time to undo this finish, unless that has come.
fn open_until(finished: Request, now: Moment) -> Moment? {
  until = finished.changed_at + time_to_undo
  if now < until { until } else { none }
}

fn has_undone(request: Request, user_id: Str) -> Bool {
  if user_id == request.member_id { request.member_has_undone } else { request.mentor_has_undone }
}

// Ids are in order even if the clock is set back. An older request can have changed later, since an
// earlier release let it be resumed.
fn has_later_request(db: State, id: Str, request: Request) -> Bool {
  claim result == not is_latest(db, id, request)

  access.requests_between(db, request.member_id, request.mentor_id).any(((other_id, other)) => {
    other_id > id or other.changed_at > request.changed_at or (other_id != id and other.is_open())
  })
}

// ## The words that the claims use
// These repeat the code above on purpose, so that one slip can't change both.

spec fn may_undo(db: State, tx: Tx, id: Str) -> Bool {
  request = db.requests.row(id) else return false
  mentor = db.mentors.row(request.mentor_id) else return false
  request.status is :finished
    and request.finished_by == tx.user_id
    and (tx.user_id == request.member_id or tx.user_id == request.mentor_id)
    and tx.now < request.changed_at + 24h
    and not rules.is_disabled(tx, request.member_id)
    and not rules.is_disabled(tx, request.mentor_id)
    and db.mentee_count(request.mentor_id) < mentor.places
    and has_undo_left(request, tx.user_id)
    and is_latest(db, id, request)
}

pub spec fn has_undo_left(request: Request, user_id: Str) -> Bool {
  (user_id == request.member_id and not request.member_has_undone)
    or (user_id != request.member_id and not request.mentor_has_undone)
}

// Whether no other request from this member to this mentor is newer, changed later or is open.
pub spec fn is_latest(db: State, id: Str, request: Request) -> Bool {
  every key: Text {
    if db.requests.row(key) is some(other)
        and other.member_id == request.member_id
        and other.mentor_id == request.mentor_id {
      key <= id
        and other.changed_at <= request.changed_at
        and (key == id or other.status is not :waiting | :accepted)
    }
  }
}

// Whether this user is the member, and no place is free or held for them.
spec fn is_kept_out_by_holds(db: State, id: Str, user_id: Str) -> Bool {
  db.requests.row(id) is some(saved)
    and user_id != saved.mentor_id
    and db.places_open_to(saved.member_id, saved.mentor_id) <= 0
}

spec fn is_resumed(before: State, after: State, id: Str, tx: Tx) -> Bool {
  before.requests.row(id) is some(was)
    and after.requests.row(id) == Request {
      ..was,
      status: :accepted,
      changed_at: tx.now,
      member_has_undone: was.member_has_undone or tx.user_id == was.member_id,
      mentor_has_undone: was.mentor_has_undone or tx.user_id == was.mentor_id,
    }
}

// Whether this request's mentor has room for their mentees, and can be reached.
spec fn can_have_mentee(db: State, id: Str) -> Bool {
  db.requests.row(id) is some(saved)
    and db.mentors.row(saved.mentor_id) is some(mentor)
    and db.mentee_count(saved.mentor_id) <= mentor.places
    and db.contacts.row(saved.mentor_id) is not none
}

// A member's undo costs nobody else their hold with that mentor.
spec fn spares_other_holds(before: State, after: State, id: Str, tx: Tx) -> Bool {
  every key: Text {
    if after.requests.row(id) is some(saved)
        and tx.user_id != saved.mentor_id
        and before.waits.row(key) is some(wait)
        and wait.member_id != saved.member_id
        and wait.hold?.mentor_id == saved.mentor_id {
      fairness.keeps_hold(before, after, key, tx.now)
    }
  }
}
