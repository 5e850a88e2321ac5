// What a change to a request or an account does to that member's own waits. offers.stet then sees
// to everyone's.
import server/backend { Tx }
import ./asking
import ./fairness
import ./offers
import ./rules
import ./state { Hold, Request, State, Wait }

const longest_after_asking = 24h * 14

// If a place of this mentor's is held for this member, it now waits for the request's answer.
// That frees no place and takes none, so this alone doesn't settle.
pub fn after_asking(edit db: State, tx: Tx, mentor_id: Str, request_id: Str) {
  // Every wait keeps its turn, and every place stays held for the same member.
  claim every id: Text {
    (was, saved) = ((old db.waits).row(id), db.waits.row(id))
    (saved?.member_id, saved?.from, saved?.to) == (was?.member_id, was?.from, was?.to)
      and saved?.hold?.mentor_id == was?.hold?.mentor_id
  }

  claim every id: Text { db.holds_with(id) == (old db).holds_with(id) }
  claim every id: Text {
    db.has_hold(id, mentor_id) == (old db).has_hold(id, mentor_id)
  }

  claim every id: Text {
    if db.waits.row(id)?.hold is none { db.waits.row(id) == (old db.waits).row(id) }
  }

  (id, wait) = db.waits.find(it => it.held_pair, (tx.user_id, mentor_id)) else return
  hold = Hold { mentor_id, until: tx.now + longest_after_asking, request_id }
  db.put_wait(id, Wait { ..wait, hold, tried: wait.tried + [Text(mentor_id)] })
}

// The request has just been accepted, declined, withdrawn or finished.
pub fn after_status_change(edit db: State, edit tx: Tx, request: Request) {
  claim db.differs_only_in_waits(old db) and fairness.holds_fit(db)
  claim every id: Text {
    fairness.follows(request, (old db.waits).row(id), db.waits.row(id), tx.now)
  }

  if request.status is :accepted { db.end_wait(request.member_id, request.from, request.to) }
  if request.status is :declined { note_decline(edit db, request.member_id, tx.now) }
  offers.settle(edit db, edit tx)
}

// The mentor who has just declined this member may be offered to them in 30 days.
fn note_decline(edit db: State, member_id: Str, now: Moment) {
  claim every id: Text {
    db.waits.row(id) == (old db.waits).row(id)
      or ((old db.waits).row(id) is some(was)
        and db.waits.row(id) is some(saved)
        and saved == Wait { ..was, ask_again_at: saved.ask_again_at })
  }

  ask_again_at = asking.next_end_of_decline(db, member_id, now)
  for (id, wait) in db.waits.all_with_key(it => it.member, member_id).to_list() {
    db.put_wait(id, Wait { ..copy wait, ask_again_at })
  }
}

// The mentoring is under way again. Finishing may have offered the member their own
// place, which they can no longer ask for, so they'd lose their wait by missing the offer.
pub fn after_undo(edit db: State, edit tx: Tx, request: Request) {
  claim db.differs_only_in_waits(old db) and fairness.holds_fit(db)
  claim every id: Text {
    fairness.keeps_turn((old db.waits).row(id), db.waits.row(id), tx.now)
  }

  // If the mentor had a place that was open to this member, nobody else loses their hold.
  claim every id: Text {
    if (old db.waits).row(id) is some(wait)
        and wait.member_id != request.member_id
        and wait.hold?.mentor_id == request.mentor_id
        and rules.has_hold_in_force(old db, wait, tx.now)
        and fairness.has_no_late_holds(old db, tx.now)
        and fairness.fits_without_own_hold(old db, request) {
      db.waits.row(id)?.hold == wait.hold
    }
  }

  // An offer that has already been missed is left for `settle`, which ends its wait.
  held = db.waits.find(it => it.held_pair, (request.member_id, request.mentor_id))
  if held is some((id, wait)) and wait.hold is some(hold) and tx.now < hold.until {
    db.put_wait(id, Wait { ..wait, hold: none })
  }

  prove (held is not none) == (old db).has_hold(request.member_id, request.mentor_id)
  prove if fairness.has_no_late_holds(old db, tx.now)
      and fairness.fits_without_own_hold(old db, request) {
    db.room(request.mentor_id) >= 0
  }

  prove every id: Text {
    if (old db.waits).row(id) is some(wait) and wait.member_id != request.member_id {
      db.waits.row(id) == wait
        and rules.has_hold_in_force(db, wait, tx.now)
          == rules.has_hold_in_force(old db, wait, tx.now)
    }
  }

  offers.settle(edit db, edit tx)
}

// The account has just been disabled, and its requests closed.
pub fn after_disabling(edit db: State, edit tx: Tx, user_id: Str) {
  claim db.differs_only_in_waits(old db) and fairness.holds_fit(db)

  // All of their waits end, and everyone else keeps their turn.
  claim every id: Text {
    was = (old db.waits).row(id)
    if was?.member_id == user_id {
      db.waits.row(id) is none
    } else {
      fairness.keeps_turn(was, db.waits.row(id), tx.now)
    }
  }

  ids = db.waits.all_with_key(it => it.member, user_id).keys()
  for done, id in ids {
    invariant every key: Text {
      db.waits.row(key) == if ids[..done].has(key) { none } else { (old db.waits).row(key) }
    }

    db.waits.remove(id)
  }

  offers.settle(edit db, edit tx)
}
