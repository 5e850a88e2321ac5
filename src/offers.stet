// Offering free places to the members who are waiting, and ending the holds on them.
import server/backend { Tx }
import server/jobs
import ./asking
import ./moves
import ./request_mail
import ./state { database, Hold, State, Wait }

const time_to_decide = 72h
const longest_after_asking = 24h * 14

// Brings the waits up to date with the time, the mentors and their requests. Any change that may
// free a place or take one ends with this, so that a place is held before anyone else can ask for
// it. Asking and joining begin with it, since `keep_time` may be a moment late.
pub fn settle(edit db: State, edit tx: Tx) {
  catch_up(edit db, tx.now)
  end_excess_holds(edit db)
  make_offers(edit db, edit tx)
}

// Settles whenever a wait's time has come, until the server stops.
pub fn keep_time() {
  jobs.when_due(database, db => db.waits.times(it => it.due), on_time)
}

fn on_time(edit db: State, edit tx: Tx, _wait_id: Str) { settle(edit db, edit tx) }

// ## Ending holds

fn catch_up(edit db: State, now: Moment) {
  for (id, was) in db.waits.all().to_list() {
    if caught_up(db, was, now) is some(wait) {
      if wait != was { db.waits.put(id, wait) }
    } else {
      db.waits.remove(id)
    }
  }
}

// Returns none if the member has missed an offer.
fn caught_up(db: State, wait: Wait, now: Moment) -> Wait? {
  var updated = copy wait
  if wait.hold is some(hold) {
    if hold.request_id is none and now >= hold.until { return none }
    if now >= hold.until or not still_stands(db, wait, hold) { updated.hold = none }
  }

  if wait.ask_again_at is some(at) and now >= at {
    updated.ask_again_at = asking.next_end_of_decline(db, wait.member_id, now)
  }

  updated
}

fn still_stands(db: State, wait: Wait, hold: Hold) -> Bool {
  if hold.request_id is some(id) and db.requests.get(id)?.status != :waiting { return false }
  mentor = db.mentors.get(hold.mentor_id) else return false
  mentor.is_listed and moves.best_move(mentor.career, wait.from, wait.to) is not none
}

// The youngest wait gives way first.
fn end_excess_holds(edit db: State) {
  for (id, wait) in reverse db.waits.all().to_list() {
    if wait.hold is some(hold) and db.free_places(hold.mentor_id) < 0 {
      db.waits.put(id, Wait { ..wait, hold: none })
    }
  }
}

// ## Making offers

fn make_offers(edit db: State, edit tx: Tx) {
  waits = db.waits.all().to_list().filter(((_, wait)) => wait.hold is none)
  if waits.is_empty() { return }

  var ranked = mentors_with_room(db, Set.of(waits.map(((_, wait)) => wait.move())))
  for (id, wait) in waits {
    edit candidates = ranked.get((wait.from, wait.to)) else continue
    while candidates.last() is some(it) and db.free_places(it.mentor_id) <= 0 {
      _ = candidates.pop()
    }

    best = candidates.last_where(it => may_offer(db, wait, it.mentor_id, tx.now)) else continue
    hold = Hold { mentor_id: best.mentor_id, until: tx.now + time_to_decide }
    db.waits.put(id, Wait { ..wait, hold })
    request_mail.notify(edit tx, wait.member_id, :offered)
  }
}

fn may_offer(db: State, wait: Wait, mentor_id: Str, now: Moment) -> Bool {
  db.free_places(mentor_id) > 0
    and mentor_id != wait.member_id
    and not wait.tried.has(mentor_id)
    and not db.is_held_for(wait.member_id, mentor_id)
    and asking.standing(db, wait.member_id, now, mentor_id) is :may_ask
}

data Candidate { mentor_id: Text, rank: (Int, Int) }

// For each wanted move, the listed mentors who made it and have a free place. The best
// comes last, to be dropped once they've none. This reads each career once, however many wait.
fn mentors_with_room(db: State, wanted: Set<(Str, Str)>) -> Map<(Text, Text), List<Candidate>> {
  var found = Map<(Text, Text), List<Candidate>>()
  for (mentor_id, mentor) in db.mentors.all().to_list() {
    if not mentor.is_listed or db.free_places(mentor_id) <= 0 { continue }
    for (from, to) in moves.made_among(mentor.career, wanted) {
      best = moves.best_move(mentor.career, from, to) else panic("the career has that move")
      found.get_or_insert((from, to), []).push(Candidate { mentor_id, rank: best.rank() })
    }
  }

  for _, edit candidates in found {
    candidates.sort_by(it => it.rank)
    candidates.reverse()
  }

  found
}

// ## Following a member's requests

// If a place of this mentor's is held for this member, it now waits for the request's answer.
pub fn take_up(edit db: State, tx: Tx, mentor_id: Str, request_id: Str) {
  (id, wait) = db.waits.find(it => it.held_pair, (tx.user_id, mentor_id)) else return
  hold = Hold { mentor_id, until: tx.now + longest_after_asking, request_id }
  db.waits.put(id, Wait { ..wait, hold, tried: wait.tried + [Text(mentor_id)] })
}

// The mentor who has just declined this member may be offered to them in 30 days.
pub fn note_decline(edit db: State, member_id: Str, now: Moment) {
  ask_again_at = asking.next_end_of_decline(db, member_id, now)
  for id in db.waits.all_with_key(it => it.member, member_id).keys() {
    _ = db.waits.update(id, wait => { wait.ask_again_at = ask_again_at })
  }
}
