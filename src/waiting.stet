// A member waits for a move that they can't ask anyone about.
import calls
import server/backend { Tx, User }
import ./access
import ./account
import ./asking
import ./job_types { NamedMove }
import ./moves
import ./offers
import ./state { State, Wait }

const max_waits = 5

// `is_asked` is false while the member still has to ask that mentor or pass.
pub data HeldPlace { mentor_id: Text, mentor_name: Text, until: Moment, is_asked: Bool }

// `ahead` counts the older waits for the same move.
pub data OwnWait { move: NamedMove, ahead: Int, held: HeldPlace? }

// The oldest wait comes first.
export query mine(user: User, db: State) -> List<OwnWait> {
  // Each entry is one of the caller's own waits, with its own hold, and none is left out.
  claim succeeds and every entry in result {
    any id: Text {
      db.waits.row(id) is some(wait) and wait.member_id == user.id and shows(entry, wait)
    }
  }

  claim succeeds and every id: Text {
    if db.waits.row(id) is some(wait) and wait.member_id == user.id {
      any entry in result { shows(entry, wait) }
    }
  }

  access.own_waits(db, user).map(((id, wait)) => describe(db, id, wait))
}

spec fn shows(entry: OwnWait, wait: Wait) -> Bool {
  (entry.move.from_id, entry.move.to_id) == (wait.from, wait.to)
    and entry.held?.mentor_id == wait.hold?.mentor_id
    and entry.held?.until == wait.hold?.until
}

fn describe(db: State, id: Str, wait: Wait) -> OwnWait {
  claim shows(result, wait)

  OwnWait {
    move: job_types.named_move(db, wait.from, wait.to),
    ahead: db.waits.all_with_key(it => it.move, (wait.from, wait.to)).before(id).count(),
    held: wait.hold.map(hold => HeldPlace {
      mentor_id: hold.mentor_id,
      mentor_name: account.name_of(db, hold.mentor_id),
      until: hold.until,
      is_asked: hold.request_id is not none,
    }),
  }
}

// `from` and `to` are the ids of job types.
export mutation join(user: User, edit db: State, edit tx: Tx, from: Text, to: Text) {
  // Without this, a proof would have to allow for the id of a wait that `settle` has just ended.
  id = tx.new_id()
  if db.waits.has(id) { panic("a new id isn't in use") }

  offers.settle(edit db, edit tx)
  if db.wait_for(tx.user_id, from, to) is not none { return }

  check_move(db, user, tx.now, from, to)
  if db.waits.count_by(it => it.member, tx.user_id) >= max_waits {
    fail calls.invalid("You can wait for {max_waits} moves at once. Leave another list first.")
  }

  ask_again_at = asking.next_end_of_decline(db, tx.user_id, tx.now)
  db.put_wait(id, Wait { member_id: tx.user_id, from, to, ask_again_at })
}

fn check_move(db: State, user: User, now: Moment, from: Str, to: Str) {
  // A move between two known jobs can be waited for just if there's nobody to ask about it.
  claim succeeds
    == (from != to
      and db.job_types.row(from) is not none
      and db.job_types.row(to) is not none
      and every id: Text { not could_ask(db, user.id, id, from, to, now) })

  if from == to { fail calls.invalid("Choose two different jobs.") }
  if not db.job_types.has(from) or not db.job_types.has(to) {
    fail calls.not_found("There's no such job type.")
  }

  for (id, mentor) in access.findable_mentors(db, user) {
    if moves.best_move(mentor.career, from, to) is not none
        and asking.standing(db, user.id, now, id) is :may_ask {
      fail calls.invalid("There's a mentor whom you can ask about that move.")
    }
  }
}

spec fn could_ask(
  db: State,
  member_id: Str,
  mentor_id: Str,
  from: Str,
  to: Str,
  now: Moment,
) -> Bool {
  db.mentors.row(mentor_id) is some(mentor)
    and mentor.is_listed
    and mentor_id != member_id
    and moves.best_move(mentor.career, from, to) is not none
    and db.room(mentor_id) + (if db.has_hold(member_id, mentor_id) { 1 } else { 0 }) > 0
    and asking.is_free_to_ask(db, member_id, mentor_id, now)
}

export mutation leave(edit db: State, edit tx: Tx, from: Text, to: Text) {
  db.end_wait(tx.user_id, from, to)
  offers.settle(edit db, edit tx)
}

// This takes the mentor, so that a screen that's out of date can't pass on a later offer.
export mutation pass(edit db: State, edit tx: Tx, from: Text, to: Text, mentor_id: Text) {
  (id, wait) = db.wait_for(tx.user_id, from, to) else refuse_pass()
  hold = wait.hold else refuse_pass()
  if hold.mentor_id != mentor_id or hold.request_id is not none or tx.now >= hold.until {
    refuse_pass()
  }

  db.put_wait(id, Wait { ..wait, hold: none, tried: wait.tried + [mentor_id] })
  offers.settle(edit db, edit tx)
}

fn refuse_pass() -> never { fail calls.invalid("That offer is no longer open.") }
