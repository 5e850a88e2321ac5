// A member waits for a move that they can't ask anyone about.
import calls
import server/backend { Tx, User }
import ./access
import ./account
import ./asking
import ./job_types { NamedMove }
import ./moves
import ./offers
import ./state { State, Wait }

const max_waits = 5

// `is_asked` is false while the member still has to ask that mentor or pass.
pub data HeldPlace { mentor_id: Text, mentor_name: Text, until: Moment, is_asked: Bool }

// `ahead` counts the older waits for the same move.
pub data OwnWait { move: NamedMove, ahead: Int, held: HeldPlace? }

// The oldest wait comes first.
export query mine(user: User, db: State) -> List<OwnWait> {
  access.own_waits(db, user).map(((id, wait)) => OwnWait {
    move: job_types.named_move(db, wait.from, wait.to),
    ahead: db.waits.all_with_key(it => it.move, (wait.from, wait.to)).before(id).count(),
    held: wait.hold.map(hold => HeldPlace {
      mentor_id: hold.mentor_id,
      mentor_name: account.name_of(db, hold.mentor_id),
      until: hold.until,
      is_asked: hold.request_id is not none,
    }),
  })
}

// `from` and `to` are the ids of job types.
export mutation join(user: User, edit db: State, edit tx: Tx, from: Text, to: Text) {
  offers.settle(edit db, edit tx)
  if db.wait_for(tx.user_id, from, to) is not none { return }

  if from == to { fail calls.invalid("Choose two different jobs.") }
  if not db.job_types.has(from) or not db.job_types.has(to) {
    fail calls.not_found("There's no such job type.")
  }

  if can_ask_someone(db, user, tx.now, from, to) {
    fail calls.invalid("There's a mentor whom you can ask about that move.")
  }

  if db.waits.count_by(it => it.member, tx.user_id) >= max_waits {
    fail calls.invalid("You can wait for {max_waits} moves at once. Leave another list first.")
  }

  ask_again_at = asking.next_end_of_decline(db, tx.user_id, tx.now)
  db.waits.insert(tx.new_id(), Wait { member_id: tx.user_id, from, to, ask_again_at })
}

fn can_ask_someone(db: State, user: User, now: Moment, from: Str, to: Str) -> Bool {
  access.findable_mentors(db, user).any(((id, mentor)) => {
    moves.best_move(mentor.career, from, to) is not none
      and asking.standing(db, user.id, now, id) is :may_ask
  })
}

export mutation leave(edit db: State, edit tx: Tx, from: Text, to: Text) {
  db.end_wait(tx.user_id, from, to)
  offers.settle(edit db, edit tx)
}

// This takes the mentor, so that a screen that's out of date can't pass on a later offer.
export mutation pass(edit db: State, edit tx: Tx, from: Text, to: Text, mentor_id: Text) {
  (id, wait) = db.wait_for(tx.user_id, from, to) else refuse_pass()
  hold = wait.hold else refuse_pass()
  if hold.mentor_id != mentor_id or hold.request_id is not none or tx.now >= hold.until {
    refuse_pass()
  }

  db.waits.put(id, Wait { ..wait, hold: none, tried: wait.tried + [mentor_id] })
  offers.settle(edit db, edit tx)
}

fn refuse_pass() -> never { fail calls.invalid("That offer is no longer open.") }
