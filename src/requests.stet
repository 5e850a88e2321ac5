// What happens to a request once it has been made. Its people and its move never change, so testing
// its status is enough to catch a screen that's out of date.
import calls
import server/backend { Tx, User }
import server/private_rows { Private }
import ./access
import ./contacts
import ./fairness
import ./request_mail
import ./state { Messages, Question, Request, State, Status }
import ./wait_changes

pub type Reply = state.Reply

export mutation accept(user: User, edit db: State, edit tx: Tx, id: Text, reply: Reply) {
  claim if succeeds {
    db.requests.row(id)?.status == :accepted and has_reply(db, id, reply)
  }

  change_status(edit db, edit tx, id, :accepted)
  contacts.fill_in_if_missing(edit db, tx)
  send_reply(edit db, edit tx, user, id, reply)
}

export mutation decline(user: User, edit db: State, edit tx: Tx, id: Text, reply: Reply) {
  claim if succeeds {
    db.requests.row(id)?.status == :declined and has_reply(db, id, reply)
  }

  change_status(edit db, edit tx, id, :declined)
  send_reply(edit db, edit tx, user, id, reply)
}

export mutation withdraw(edit db: State, edit tx: Tx, id: Text) {
  claim if succeeds { db.requests.row(id)?.status == :withdrawn }

  change_status(edit db, edit tx, id, :withdrawn)
}

export mutation finish(edit db: State, edit tx: Tx, id: Text) {
  claim if succeeds {
    db.requests.row(id)?.status == :finished and db.requests.row(id)?.finished_by == tx.user_id
  }

  change_status(edit db, edit tx, id, :finished)
}

spec fn has_reply(db: State, id: Str, reply: Reply) -> Bool {
  any question: Question {
    db.messages.row(id) == Private(id, Messages { question, reply })
  }
}

fn change_status(edit db: State, edit tx: Tx, id: Str, status: Status) {
  // The store's rules would also hold if every change were refused, so this says just when one is.
  claim succeeds == may_become(old db, id, status, tx.user_id)
  claim if succeeds {
    (old db.requests).row(id) is some(was)
      and db.requests.row(id) == Request {
        ..was,
        status,
        changed_at: tx.now,
        finished_by: if status is :finished { some(tx.user_id) } else { was.finished_by },
      }
  }

  claim if succeeds { fairness.holds_fit(db) }
  claim every key: Text {
    if succeeds and db.requests.row(id) is some(saved) {
      fairness.follows(saved, (old db.waits).row(key), db.waits.row(key), tx.now)
    }
  }

  claim if succeeds and status is :accepted {
    db.mentors.row(tx.user_id) is some(mentor) and db.mentee_count(tx.user_id) <= mentor.places
  }

  claim db.requests.differs_only_at(old db.requests, id)

  request = access.request_to_change(db, tx, id, status)
  expected: Status = if status is :finished { :accepted } else { :waiting }
  if request.status != expected { fail calls.invalid(explain(request.status)) }
  if status is :accepted and is_full(db, request.mentor_id) {
    fail calls.invalid("All your places are taken. Finish with a mentee, or offer more places.")
  }

  var changed = Request { ..request, status, changed_at: tx.now }
  if status is :finished { changed.finished_by = tx.user_id }
  db.requests.put(id, changed)
  wait_changes.after_status_change(edit db, edit tx, changed)
}

spec fn may_become(db: State, id: Str, status: Status, user_id: Str) -> Bool {
  request = db.requests.row(id) else return false
  (is_member, is_mentor) = (user_id == request.member_id, user_id == request.mentor_id)
  match (request.status, status) {
    (:waiting, :accepted) => is_mentor
      and db.mentors.row(user_id) is some(mentor)
      and db.mentee_count(user_id) < mentor.places
    (:waiting, :declined) => is_mentor
    (:waiting, :withdrawn) => is_member and not is_mentor
    (:accepted, :finished) => is_member or is_mentor
    else => false
  }
}

table explain(status: Status) -> Str {
  :waiting   => "That request hasn't been answered yet."
  :accepted  => "That request has already been accepted."
  :declined  => "That request has already been declined."
  :withdrawn => "That request has been withdrawn."
  :finished  => "That mentoring has already finished."
  :canceled  => "That request was closed, because an account was disabled."
}

// Whether this mentor's mentees fill their number. Holds don't count, since one gives way to a
// mentee whom the mentor chooses.
pub fn is_full(db: State, mentor_id: Str) -> Bool {
  // The limit would also hold if every mentee were refused, so this says just when one isn't.
  claim (succeeds and not result)
    == (db.mentors.get(mentor_id) is some(saved) and db.mentee_count(mentor_id) < saved.places)

  mentor = db.mentors.get(mentor_id) else fail calls.not_found()
  db.mentee_count(mentor_id) >= mentor.places
}

fn send_reply(edit db: State, edit tx: Tx, user: User, id: Str, reply: Reply) {
  claim db.messages.differs_only_at(old db.messages, id)
  claim if succeeds {
    any earlier: Messages {
      (old db.messages).row(id) == Private(id, earlier)
        and db.messages.row(id) == Private(id, Messages { ..earlier, reply })
    }
  }

  request = db.requests.get(id) else fail calls.not_found()
  messages = access.messages(db, user, id) else fail calls.not_found()
  db.messages.put(id, Private(id, Messages { ..messages, reply }))
  request_mail.notify(edit tx, request.member_id, :answered)
}
