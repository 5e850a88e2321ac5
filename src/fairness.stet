// What it means for the waiting lists to be fair. The claims in offers.stet and wait_changes.stet
// are in these terms, and none of this is compiled.
import ./asking
import ./openings { rank_of }
import ./rules
import ./state { Hold, Request, State, Wait }

// ## Keeping a turn

// A wait is gone just if its offer was missed, and none appears.
pub spec fn keeps_turn(earlier: Wait?, saved: Wait?, now: Moment) -> Bool {
  was = earlier else return saved is none
  if was.hold is some(hold) and hold.request_id is none and now >= hold.until {
    return saved is none
  }

  wait = saved else return false
  (wait.member_id, wait.from, wait.to) == (was.member_id, was.from, was.to)
    and wait.tried == was.tried
}

// Likewise, but the member may have taken up an offer.
pub spec fn stays_in_line(earlier: Wait?, saved: Wait?, now: Moment) -> Bool {
  was = earlier else return saved is none
  wait = saved else return was.hold is some(hold) and hold.request_id is none and now >= hold.until
  (wait.member_id, wait.from, wait.to) == (was.member_id, was.from, was.to)
}

// Being accepted ends that member's wait for that move, and no other.
pub spec fn follows(request: Request, earlier: Wait?, saved: Wait?, now: Moment) -> Bool {
  keeps_turn(earlier, saved, now)
    or (saved is none
      and request.status is :accepted
      and earlier is some(wait)
      and (wait.member_id, wait.from, wait.to) == (request.member_id, request.from, request.to))
}

// A hold that's in force stays as it is, so long as its mentor has room for all of theirs.
pub spec fn keeps_hold(before: State, after: State, id: Str, now: Moment) -> Bool {
  if before.waits.row(id) is some(was)
      and was.hold is some(hold)
      and rules.has_hold_in_force(before, was, now)
      and before.room(hold.mentor_id) >= 0 {
    after.waits.row(id)?.hold == hold
  }
}

pub spec fn has_no_late_holds(db: State, now: Moment) -> Bool {
  every id: Text {
    if db.waits.row(id)?.hold is some(hold) { now < hold.until }
  }
}

// Whether this mentor's mentees and holds fit their number, leaving out any hold of this member's.
pub spec fn fits_without_own_hold(db: State, request: Request) -> Bool {
  db.room(request.mentor_id)
      + (if db.has_hold(request.member_id, request.mentor_id) { 1 } else { 0 })
    >= 0
}

// ## Who is due which place

// Whether no mentor has more places held than their mentees leave. The two halves say the same.
// Settling goes through the waits, so it proves the first, but the store's rule counts each
// mentor's holds, so it needs the second. Getting there takes a lemma, which `offers.settle` uses
// so that its callers needn't.
pub spec fn holds_fit(db: State) -> Bool { holds_fit_by_wait(db) and holds_fit_by_mentor(db) }

pub spec fn holds_fit_by_wait(db: State) -> Bool {
  every id: Text {
    if db.waits.row(id)?.hold is some(hold) { db.room(hold.mentor_id) >= 0 }
  }
}

spec fn holds_fit_by_mentor(db: State) -> Bool {
  every mentor_id: Text { db.holds_with(mentor_id) == 0 or db.room(mentor_id) >= 0 }
}

// Whether this wait may have a place of this mentor's, leaving aside how many there are.
pub spec fn suits(db: State, wait: Wait, mentor_id: Str, now: Moment) -> Bool {
  rank_of(db, mentor_id, (wait.from, wait.to)) is not none
    and mentor_id != wait.member_id
    and not wait.tried.has(mentor_id)
    and asking.is_free_to_ask(db, wait.member_id, mentor_id, now)
}

// Whether this mentor has a free place that this wait could be offered.
pub spec fn is_due(db: State, wait: Wait, mentor_id: Str, now: Moment) -> Bool {
  suits(db, wait, mentor_id, now)
    and db.room(mentor_id) > 0
    and not db.has_hold(wait.member_id, mentor_id)
}

// Whether this wait has a hold with this mentor, or with one who ranks better.
spec fn is_served(db: State, saved: Wait?, mentor_id: Str) -> Bool {
  saved is some(wait)
    and wait.hold is some(hold)
    and rank_of(db, hold.mentor_id, (wait.from, wait.to)) is some(given)
    and rank_of(db, mentor_id, (wait.from, wait.to)) is some(other)
    and given <= other
}

pub spec fn is_settled(db: State, now: Moment) -> Bool {
  opaque

  every id: Text {
    every mentor_id: Text {
      if db.waits.row(id) is some(wait) and wait.hold is none {
        not is_due(db, wait, mentor_id, now)
      }
    }
  }
}

pub spec fn is_best_offer(db: State, wait: Wait, hold: Hold, now: Moment) -> Bool {
  opaque

  hold.until == now + 72h
    and hold.request_id is none
    and suits(db, wait, hold.mentor_id, now)
    and every other_id: Text {
      if is_due(db, wait, other_id, now) { is_served(db, wait, other_id) }
    }
}

// Whether the younger wait has just been offered a place that the other could have had, though
// that has no hold, or has just been offered a worse mentor.
pub spec fn is_overtaken(
  before: State,
  after: State,
  id: Str,
  younger_id: Str,
  now: Moment,
) -> Bool {
  opaque

  after.waits.row(id) is some(wait)
    and after.waits.row(younger_id) is some(younger)
    and younger.hold is some(hold)
    and before.waits.row(younger_id)?.hold != hold
    and (wait.hold is none or before.waits.row(id)?.hold != wait.hold)
    and suits(after, wait, hold.mentor_id, now)
    and (younger.member_id == wait.member_id or not after.has_hold(wait.member_id, hold.mentor_id))
    and not is_served(after, wait, hold.mentor_id)
}

// ## What one round of offers does

// Whether all that has happened to a wait, if anything, is a fair offer.
pub spec fn is_same_or_offered(db: State, earlier: Wait?, saved: Wait?, now: Moment) -> Bool {
  saved == earlier
    or (earlier is some(was)
      and was.hold is none
      and saved?.hold is some(hold)
      and saved == Wait { ..was, hold }
      and hold.until == now + 72h
      and hold.request_id is none
      and suits(db, was, hold.mentor_id, now))
}

// If this wait had no hold, whether it now has one as good as any place that's still free for it.
pub spec fn beats_free_places(before: State, after: State, id: Str, now: Moment) -> Bool {
  was = before.waits.row(id) else return true
  every mentor_id: Text {
    if was.hold is none
        and suits(before, was, mentor_id, now)
        and after.room(mentor_id) > 0
        and not after.has_hold(was.member_id, mentor_id) {
      is_served(before, after.waits.row(id), mentor_id)
    }
  }
}

// Likewise, whether it has one as good as any place that a younger wait was offered and it could
// have had.
pub spec fn beats_younger(
  before: State,
  after: State,
  id: Str,
  younger_id: Str,
  now: Moment,
) -> Bool {
  if before.waits.row(id) is some(was)
      and was.hold is none
      and before.waits.row(younger_id)?.hold is none
      and after.waits.row(younger_id) is some(younger)
      and younger.hold is some(hold)
      and suits(before, was, hold.mentor_id, now)
      and (younger.member_id == was.member_id
        or not after.has_hold(was.member_id, hold.mentor_id)) {
    is_served(before, after.waits.row(id), hold.mentor_id)
  }
}
