// Offering free places to the members who are waiting, and ending the holds on them.
// wait_changes.stet has the special cases that follow one member.
import server/backend { Tx }
import server/jobs
import ./asking
import ./fairness
import ./moves
import ./offer_mail
import ./openings { is_ranking, Rank, rank_of }
import ./state { database, Hold, State, Wait }

const time_to_decide = 72h

// Brings the waits up to date with the time, the mentors and their requests. Any change that may
// free a place or take one ends with this, so that a place is held before anyone else can ask for
// it. Asking and joining begin with it, since `keep_time` may be a moment late.
pub fn settle(edit db: State, edit tx: Tx) {
  claim db.differs_only_in_waits(old db) and fairness.holds_fit(db)
  claim (tx.now, tx.user_id, tx.role) == (old tx.now, old tx.user_id, old tx.role)
    and identical(tx.members, old tx.members)

  // A wait ends just if its offer was missed. The others keep their turns, and none is added.
  claim every id: Text {
    fairness.keeps_turn((old db.waits).row(id), db.waits.row(id), tx.now)
  }

  // A hold lasts for as long as it should, and no longer.
  claim every id: Text { fairness.keeps_hold(old db, db, id, tx.now) }
  claim fairness.has_no_late_holds(db, tx.now)

  // No place is left free that a wait is due, and no wait is offered one that an older wait is due.
  claim fairness.is_settled(db, tx.now)
  claim every id: Text {
    every younger_id: Text {
      if id < younger_id {
        not fairness.is_overtaken(old db, db, id, younger_id, tx.now)
      }
    }
  }

  // Each hold is one that still stands, or else a new offer of the best mentor who has a place.
  claim every id: Text {
    if db.waits.row(id) is some(wait) and wait.hold is some(hold) {
      if (old db.waits).row(id)?.hold == hold {
        rank_of(db, hold.mentor_id, (wait.from, wait.to)) is not none
      } else {
        fairness.is_best_offer(db, wait, hold, tx.now)
      }
    }
  }

  catch_up(edit db, tx.now)
  end_excess_holds(edit db)
  make_offers(edit db, edit tx)
  prove every mentor_id: Text { db.holds_with(mentor_id) == 0 or db.room(mentor_id) >= 0 } by {
    state.counted_hold_exists(db, mentor_id)
  }
}

// Settles whenever a wait's time has come, until the server stops.
pub fn keep_time() {
  jobs.when_due(database, db => db.waits.times(it => it.due), on_time)
}

fn on_time(edit db: State, edit tx: Tx, _wait_id: Str) { settle(edit db, edit tx) }

// ## Ending holds

fn catch_up(edit db: State, now: Moment) {
  claim every id: Text {
    fairness.keeps_turn((old db.waits).row(id), db.waits.row(id), now)
  }

  claim every id: Text {
    if db.waits.row(id) is some(wait) and wait.hold is some(hold) {
      (old db.waits).row(id)?.hold == hold
        and rank_of(db, hold.mentor_id, (wait.from, wait.to)) is not none
    }
  }

  claim every id: Text { fairness.keeps_hold(old db, db, id, now) }
  claim fairness.has_no_late_holds(db, now)
  claim every mentor_id: Text { db.holds_with(mentor_id) <= (old db).holds_with(mentor_id) }

  for (id, was) in db.waits.all().to_list() {
    if caught_up(db, was, now) is some(wait) {
      if wait != was { db.put_wait(id, wait) }
    } else {
      db.waits.remove(id)
    }
  }
}

// Returns none if the member has missed an offer.
fn caught_up(db: State, wait: Wait, now: Moment) -> Wait? {
  var updated = copy wait
  if wait.hold is some(hold) {
    if hold.request_id is none and now >= hold.until { return none }
    if now >= hold.until or not still_stands(db, wait, hold) { updated.hold = none }
  }

  if wait.ask_again_at is some(at) and now >= at {
    updated.ask_again_at = asking.next_end_of_decline(db, wait.member_id, now)
  }

  updated
}

// `rules.has_hold_in_force` checks this, so it's a copy on purpose. If one called the other, a slip
// would change the code and its check together.
fn still_stands(db: State, wait: Wait, hold: Hold) -> Bool {
  if hold.request_id is some(id) and db.requests.get(id)?.status != :waiting { return false }
  mentor = db.mentors.get(hold.mentor_id) else return false
  mentor.is_listed and moves.best_move(mentor.career, wait.from, wait.to) is not none
}

// The youngest wait gives way first.
fn end_excess_holds(edit db: State) {
  claim every id: Text {
    was = (old db.waits).row(id)
    db.waits.row(id) == was
      or (was is some(wait) and db.waits.row(id) == Wait { ..wait, hold: none })
  }

  claim fairness.holds_fit_by_wait(db)
  claim every id: Text {
    if (old db.waits).row(id)?.hold is some(hold) and (old db).room(hold.mentor_id) >= 0 {
      db.waits.row(id) == (old db.waits).row(id)
    }
  }

  waits = db.waits.all().to_list()
  for at, (id, wait) in reverse waits {
    invariant every older in 0..at { db.waits.row(waits[older].0) == waits[older].1 }
    invariant every mentor_id: Text { db.room(mentor_id) >= (old db).room(mentor_id) }
    invariant every key: Text {
      if (old db.waits).row(key)?.hold is some(hold) and (old db).room(hold.mentor_id) >= 0 {
        db.waits.row(key) == (old db.waits).row(key)
      }
    }

    invariant every younger in at..waits.size {
      if db.waits.row(waits[younger].0)?.hold is some(hold) { db.room(hold.mentor_id) >= 0 }
    }

    if wait.hold is some(hold) and db.free_places(hold.mentor_id) < 0 {
      db.put_wait(id, Wait { ..copy wait, hold: none })
    }
  }
}

// ## Making offers

fn make_offers(edit db: State, edit tx: Tx) {
  proved require fairness.holds_fit_by_wait(db)
  claim every id: Text {
    fairness.is_same_or_offered(old db, (old db.waits).row(id), db.waits.row(id), tx.now)
  }

  claim fairness.holds_fit_by_wait(db)
  claim every id: Text { fairness.beats_free_places(old db, db, id, tx.now) }
  claim every id: Text {
    every younger_id: Text {
      if id < younger_id { fairness.beats_younger(old db, db, id, younger_id, tx.now) }
    }
  }

  waits = db.waits.all().to_list()
  wanted = wanted_moves(waits)
  if wanted.is_empty() { return }

  var ranked = openings.by_move(db, wanted)
  for done, (id, wait) in waits {
    invariant every key: Text {
      fairness.is_same_or_offered(old db, (old db.waits).row(key), db.waits.row(key), tx.now)
    }

    invariant every at in done..waits.size { db.waits.row(waits[at].0) == waits[at].1 }
    invariant fairness.holds_fit_by_wait(db)

    invariant every move: (Text, Text) {
      if wanted.has(move) { is_ranking(ranked.get(move) else [], db, move) }
    }

    invariant every at in 0..done { fairness.beats_free_places(old db, db, waits[at].0, tx.now) }
    invariant every later in 0..done {
      every at in 0..later {
        fairness.beats_younger(old db, db, waits[at].0, waits[later].0, tx.now)
      }
    }

    if wait.hold is not none { continue }
    edit ranks = ranked.get((wait.from, wait.to)) else continue
    mentor_id = best_mentor(db, wait, edit ranks, tx.now) else continue
    hold = Hold { mentor_id, until: tx.now + time_to_decide }
    hold_place(edit db, id, wait, hold)
    offer_mail.announce(db, edit tx, wait.member_id, hold)
  }
}

fn wanted_moves(waits: [(Text, Wait)]) -> Set<(Str, Str)> {
  claim every (_, wait) in waits {
    if wait.hold is none { result.has((wait.from, wait.to)) }
  }

  var wanted = Set<(Str, Str)>()
  for (_, wait) in waits {
    if wait.hold is none { wanted.add(wait.move()) }
  }

  wanted
}

fn best_mentor(db: State, wait: Wait, edit ranks: List<Rank>, now: Moment) -> Text? {
  proved require is_ranking(ranks, db, (wait.from, wait.to))
  claim is_ranking(ranks, db, (wait.from, wait.to))
  claim if result is some(best) { fairness.is_due(db, wait, best, now) }
  claim every other: Text {
    if fairness.is_due(db, wait, other, now) {
      result is some(best)
        and rank_of(db, best, (wait.from, wait.to)) is some(given)
        and rank_of(db, other, (wait.from, wait.to)) is some(rank)
        and given <= rank
    }
  }

  openings.drop_full(edit ranks, db)
  ranks.last_where(it => may_offer(db, wait, it.mentor_id, now))?.mentor_id
}

fn may_offer(db: State, wait: Wait, mentor_id: Str, now: Moment) -> Bool {
  claim if rank_of(db, mentor_id, (wait.from, wait.to)) is not none {
    result == fairness.is_due(db, wait, mentor_id, now)
  }

  db.free_places(mentor_id) > 0
    and mentor_id != wait.member_id
    and not wait.tried.has(mentor_id)
    and not db.is_held_for(wait.member_id, mentor_id)
    and asking.standing(db, wait.member_id, now, mentor_id) is :may_ask
}

fn hold_place(edit db: State, id: Str, wait: Wait, hold: Hold) {
  proved require db.waits.row(id) == wait and wait.hold is none and db.room(hold.mentor_id) > 0
  claim db.waits.differs_only_at(old db.waits, id) and db.waits.row(id) == Wait { ..wait, hold }
  claim every mentor_id: Text {
    db.room(mentor_id) == (old db).room(mentor_id) - if mentor_id == hold.mentor_id { 1 } else { 0 }
  }

  claim every member_id: Text {
    every mentor_id: Text {
      db.has_hold(member_id, mentor_id)
        == ((old db).has_hold(member_id, mentor_id)
          or (member_id == wait.member_id and mentor_id == hold.mentor_id))
    }
  }

  db.put_wait(id, Wait { ..wait, hold })
}
