// A member asks a mentor for a conversation.
import calls
import server/backend { Tx, User }
import server/private_rows { Private }
import ./access
import ./account
import ./contacts
import ./fairness
import ./moves
import ./offers
import ./request_mail
import ./state { Messages, Request, State }
import ./wait_changes

pub type Question = state.Question

const wait_after_decline = 24h * 30
const max_requests_a_day = 5

// Whether a member can ask a mentor, or else why not. With `held`, the mentor has places left, but
// they're all held for others.
pub type Standing = may_ask | waiting | accepted | declined(ask_again_at: Moment) | full | held

// The search results and the waiting lists use this too, so they offer just what asking allows.
pub fn standing(db: State, member_id: Str, now: Moment, mentor_id: Str) -> Standing {
  claim (result is :may_ask)
    == (db.places_open_to(member_id, mentor_id) > 0
      and is_free_to_ask(db, member_id, mentor_id, now))

  for (_, request) in access.requests_between(db, member_id, mentor_id) {
    if request.status is :waiting { return :waiting }
    if request.status is :accepted { return :accepted }

    ask_again_at = request.changed_at + wait_after_decline
    if request.status is :declined and now < ask_again_at { return :declined(ask_again_at) }
  }

  if db.places_open_to(member_id, mentor_id) > 0 { return :may_ask }
  if db.held_count(mentor_id) > 0 { :held } else { :full }
}

// The next time that this member may ask again, of any mentor who has declined them.
pub fn next_end_of_decline(db: State, member_id: Str, now: Moment) -> Moment? {
  sent = db.requests.all_with_key(it => it.member, member_id).values()
  ends = sent.filter(it => it.status is :declined).map(it => it.changed_at + wait_after_decline)
  ends.filter(end => now < end).min()
}

// Whether this member has no open request to this mentor, and wasn't declined in the last 30 days.
pub spec fn is_free_to_ask(db: State, member_id: Str, mentor_id: Str, now: Moment) -> Bool {
  every id: Text {
    if db.requests.row(id) is some(sent)
        and sent.member_id == member_id
        and sent.mentor_id == mentor_id {
      match sent.status {
        :waiting | :accepted => false
        :declined => now >= sent.changed_at + 720h
        :withdrawn | :finished | :canceled => true
      }
    }
  }
}

// `from` and `to` are the ids of job types. Returns the new request's id.
export mutation ask(
  user: User,
  edit db: State,
  edit tx: Tx,
  mentor_id: Text,
  from: Text,
  to: Text,
  question: Question,
) -> Text {
  // The store's rules would also hold if every request were refused, so this says just when one is.
  // The holds that count are those that are left once they've been settled.
  claim if user.id == tx.user_id {
    succeeds
      == (is_fair_request(old db, user, mentor_id, from, to, tx.now)
        and (db.room(mentor_id) > 0 or db.has_hold(user.id, mentor_id)))
  }

  claim if succeeds {
    db.requests.row(result) is some(saved)
      and (saved.member_id, saved.mentor_id) == (tx.user_id, mentor_id)
      and (saved.from, saved.to) == (from, to)
      and (saved.asked_at, saved.changed_at) == (tx.now, tx.now)
      and saved.status is :waiting
      and saved.finished_by is none
      and not (saved.member_has_undone or saved.mentor_has_undone)
      and db.messages.row(result) == Private(result, Messages { question })
  }

  // It adds that one request and touches no other.
  claim if succeeds {
    db.requests.differs_only_at(old db.requests, result)
      and db.messages.differs_only_at(old db.messages, result)
      and (old db.requests).row(result) is none
      and (old db.messages).row(result) is none
  }

  // The member can be reached, and nobody else's details change.
  claim if succeeds {
    db.contacts.differs_only_at(old db.contacts, tx.user_id)
      and db.contacts.row(tx.user_id) is some(own)
      and (own.owner == tx.user_id or identical(db.contacts, old db.contacts))
  }

  // Every wait keeps its turn, and the mentor has as many mentees as before.
  claim if succeeds {
    fairness.holds_fit(db) and db.mentees_of(mentor_id) == (old db).mentees_of(mentor_id)
  }

  claim every id: Text {
    if succeeds {
      fairness.stays_in_line((old db.waits).row(id), db.waits.row(id), tx.now)
    }
  }

  // Nobody asks for a place that a waiting member is due, even one that has only just come due.
  claim every id: Text {
    if succeeds
        and db.room(mentor_id) > 0
        and db.waits.row(id) is some(wait)
        and wait.hold is none
        and fairness.suits(old db, wait, mentor_id, tx.now) {
      db.has_hold(wait.member_id, mentor_id)
    }
  }

  if mentor_id == tx.user_id { fail calls.invalid("You can't be your own mentor.") }

  mentor = access.listed_mentor(db, user, mentor_id)
  name = account.name_of(db, mentor_id)
  if from == to or moves.best_move(mentor.career, from, to) is none {
    fail calls.invalid("{name}'s career doesn't have that move. They may have just changed it.")
  }

  offers.settle(edit db, edit tx)
  check_standing(standing(db, user.id, tx.now, mentor_id), name)
  check_daily_limit(db, user, tx.now)
  prove every id: Text {
    if db.waits.row(id) is some(wait) and wait.hold is none {
      not fairness.is_due(db, wait, mentor_id, tx.now)
    }
  }

  prove every id: Text {
    if db.waits.row(id) is some(wait) {
      fairness.suits(old db, wait, mentor_id, tx.now) == fairness.suits(db, wait, mentor_id, tx.now)
    }
  }

  contacts.fill_in_if_missing(edit db, tx)
  prove db.contacts.differs_only_at(old db.contacts, tx.user_id)
  id = tx.new_id()
  save_request(edit db, id, question, Request {
    member_id: tx.user_id,
    mentor_id,
    from,
    to,
    status: :waiting,
    asked_at: tx.now,
    changed_at: tx.now,
  })

  wait_changes.after_asking(edit db, tx, mentor_id, id)
  request_mail.notify(edit tx, mentor_id, :asked)
  id
}

fn save_request(edit db: State, id: Str, question: Question, request: Request) {
  proved require request.status is :waiting
  claim db.requests.differs_only_at(old db.requests, id)
    and db.messages.differs_only_at(old db.messages, id)
  claim (old db.requests).row(id) is none and (old db.messages).row(id) is none
  claim db.requests.row(id) == request and db.messages.row(id) == Private(id, Messages { question })
  claim every mentor_id: Text { db.mentees_of(mentor_id) == (old db).mentees_of(mentor_id) }

  db.requests.insert(id, request)
  db.messages.insert(id, Private(id, Messages { question }))
  prove every mentor_id: Text { db.mentees_of(mentor_id) == (old db).mentees_of(mentor_id) } by {
    state.only_accepting_adds_mentees(old db, db, id, mentor_id)
  }
}

spec fn is_fair_request(
  db: State,
  user: User,
  mentor_id: Str,
  from: Str,
  to: Str,
  now: Moment,
) -> Bool {
  mentor = db.mentors.row(mentor_id) else return false
  sent_today = access.sent_requests(db, user).count(((_, sent)) => now < sent.asked_at + 24h)
  mentor_id != user.id
    and mentor.is_listed
    and db.mentee_count(mentor_id) < mentor.places
    and from != to
    and moves.best_move(mentor.career, from, to) is not none
    and is_free_to_ask(db, user.id, mentor_id, now)
    and sent_today < 5
}

fn check_standing(current: Standing, name: Str) {
  match current {
    :may_ask => {}
    :waiting => fail calls.invalid("You've already asked {name}, who hasn't answered yet.")
    :accepted => fail calls.invalid("{name} is already your mentor.")
    :declined(_) => fail calls.invalid("{name} declined in the last 30 days. Try another mentor.")
    :full => fail calls.invalid("{name} has no place free just now.")
    :held => fail calls.invalid("{name}'s remaining places are held for members who were waiting.")
  }
}

// Each request sends a mail, so asking and withdrawing over and over would flood a mentor's inbox.
fn check_daily_limit(db: State, user: User, now: Moment) {
  recent = access.sent_requests(db, user).count(((_, request)) => now < request.asked_at + 24h)
  if recent >= max_requests_a_day {
    fail calls.invalid("You can send {max_requests_a_day} requests a day. Try again tomorrow.")
  }
}
