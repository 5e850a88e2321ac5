// Whoever finished a mentoring puts it back under way.
import calls
import server/backend { Tx, User }
import ./access
import ./account
import ./fairness
import ./offers
import ./rules
import ./state { Request, State }

const time_to_undo = 24h

// When this user's time to undo a finish runs out, if they have any left.
pub fn deadline(db: State, id: Str, request: Request, user: User, now: Moment) -> Moment? {
  until = request.changed_at + time_to_undo
  is_in_time = access.is_finisher(request, user.id) and now < until
  if is_in_time and not is_final(db, id, request, user) { until } else { none }
}

// Whether a finish by this user is beyond undoing, however soon they try.
pub fn is_final(db: State, id: Str, request: Request, user: User) -> Bool {
  access.has_undone(request, user.id) or has_later_request(db, id, request)
}

// Ids are in order even if the clock is set back. An older request can have changed later, since an
// earlier release let it be resumed.
fn has_later_request(db: State, id: Str, request: Request) -> Bool {
  claim result == not is_latest(db, id, request)

  access.requests_between(db, request.member_id, request.mentor_id).any(((other_id, other)) => {
    other_id > id or other.changed_at > request.changed_at or (other_id != id and other.is_open())
  })
}

// Whether no other request from this member to this mentor is newer, changed later or is open.
pub spec fn is_latest(db: State, id: Str, request: Request) -> Bool {
  every key: Text {
    if db.requests.row(key) is some(other)
        and other.member_id == request.member_id
        and other.mentor_id == request.mentor_id {
      key <= id
        and other.changed_at <= request.changed_at
        and (key == id or other.status is not :waiting | :accepted)
    }
  }
}

export mutation undo_finish(edit db: State, edit tx: Tx, id: Text) {
  // The store's rules would also hold if every undo were refused, so this says just when one is.
  // The holds that count are those that are left once they've been settled.
  claim if not may_undo(old db, old tx, id) { fails and identical(db, old db) }
  claim if fails and may_undo(old db, old tx, id) {
    db.differs_only_in_waits(old db)
      and db.requests.row(id) is some(saved)
      and tx.user_id != saved.mentor_id
      and db.places_open_to(saved.member_id, saved.mentor_id) <= 0
  }

  claim if succeeds {
    (old db.requests).row(id) is some(was)
      and db.requests.row(id) == Request {
        ..was,
        status: :accepted,
        changed_at: tx.now,
        member_has_undone: was.member_has_undone or tx.user_id == was.member_id,
        mentor_has_undone: was.mentor_has_undone or tx.user_id == was.mentor_id,
      }
  }

  // The mentor has room for this mentee, and can be reached.
  claim if succeeds {
    fairness.holds_fit(db)
      and db.requests.row(id) is some(saved)
      and db.mentors.row(saved.mentor_id) is some(mentor)
      and db.mentee_count(saved.mentor_id) <= mentor.places
      and db.contacts.row(saved.mentor_id) is not none
  }

  // Nobody loses what they wrote, another request, or their turn on a waiting list.
  claim identical(db.messages, old db.messages) and identical(db.contacts, old db.contacts)
  claim db.requests.differs_only_at(old db.requests, id)
  claim every key: Text {
    if succeeds {
      fairness.keeps_turn((old db.waits).row(key), db.waits.row(key), tx.now)
    }
  }

  // A member's undo costs nobody else their hold with that mentor.
  claim every key: Text {
    if succeeds
        and db.requests.row(id) is some(saved)
        and tx.user_id != saved.mentor_id
        and (old db.waits).row(key) is some(wait)
        and wait.member_id != saved.member_id
        and wait.hold?.mentor_id == saved.mentor_id {
      fairness.keeps_hold(old db, db, key, tx.now)
    }
  }

  request = access.finish_to_undo(db, tx, id)
  if tx.now >= request.changed_at + time_to_undo {
    fail calls.invalid("The 24 hours for undoing that have passed.")
  }

  check_can_resume(db, tx, id, request)
  if not access.may_take_held_place(request, tx.user_id) {
    offers.settle(edit db, edit tx)
    check_place_is_open(db, request)
  }

  // The store's rules need this, and their proof doesn't know that the request was once accepted.
  if not db.contacts.has(request.mentor_id) { panic("accepting saves the mentor's details") }
  resumed = Request {
    ..access.with_undo_used(request, tx.user_id),
    status: :accepted,
    changed_at: tx.now,
  }

  // These steps show that a member's undo leaves room for every other hold.
  spec settled = db
  db.requests.put(id, resumed)
  proof state.one_request_adds_one_mentee(settled, db, id, request.mentor_id)
  prove if tx.user_id != request.mentor_id {
    fairness.has_no_late_holds(db, tx.now) and fairness.fits_without_own_hold(db, resumed)
  }

  prove every key: Text {
    if (old db.waits).row(key) is some(was)
        and was.hold is some(hold)
        and rules.has_hold_in_force(old db, was, tx.now)
        and (old db).room(hold.mentor_id) >= 0 {
      db.waits.row(key) is some(wait)
        and wait.member_id == was.member_id
        and wait.hold == hold
        and rules.has_hold_in_force(db, wait, tx.now)
    }
  }

  offers.follow_undo(edit db, edit tx, resumed)
}

spec fn may_undo(db: State, tx: Tx, id: Str) -> Bool {
  request = db.requests.row(id) else return false
  mentor = db.mentors.row(request.mentor_id) else return false
  request.status is :finished
    and request.finished_by == tx.user_id
    and (tx.user_id == request.member_id or tx.user_id == request.mentor_id)
    and tx.now < request.changed_at + 24h
    and not rules.is_disabled(tx, request.member_id)
    and not rules.is_disabled(tx, request.mentor_id)
    and db.mentee_count(request.mentor_id) < mentor.places
    and has_undo_left(request, tx.user_id)
    and is_latest(db, id, request)
}

pub spec fn has_undo_left(request: Request, user_id: Str) -> Bool {
  (user_id == request.member_id and not request.member_has_undone)
    or (user_id != request.member_id and not request.mentor_has_undone)
}

// Much can have happened since the finish.
fn check_can_resume(db: State, tx: Tx, id: Str, request: Request) {
  (member_id, mentor_id) = (request.member_id, request.mentor_id)
  if rules.is_disabled(tx, member_id) or rules.is_disabled(tx, mentor_id) {
    fail calls.invalid("That can't be undone, because an account has been disabled.")
  }

  name = account.name_of(db, request.other_person(tx.user_id))
  if has_later_request(db, id, request) {
    fail calls.invalid(
      "That can't be undone, because there's been another request between you and {name}."
    )
  }

  mentor = db.mentors.get(mentor_id) else fail calls.not_found()
  if db.mentee_count(mentor_id) >= mentor.places {
    whose = if mentor_id == tx.user_id { "your" } else { "{name}'s" }
    fail calls.invalid("That can't be undone while all {whose} places are taken.")
  }
}

fn check_place_is_open(db: State, request: Request) {
  if db.places_open_to(request.member_id, request.mentor_id) > 0 { return }
  name = account.name_of(db, request.mentor_id)
  fail calls.invalid(
    "That can't be undone while {name}'s remaining places are held for waiting members."
  )
}
