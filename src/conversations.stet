// The requests that someone has sent and received, as they're shown to that person.
import server/backend { Now, User }
import server/private_rows { Private }
import ./access
import ./account
import ./contacts { ContactDetails }
import ./job_types
import ./rules
import ./state { Contact, Messages, Question, Reply, Request, State }
import ./undoing

pub type Status = state.Status

// `name`, `is_name_confirmed` and `contact` are the other person's. `undo_until` is there only for
// whoever finished it, while they may undo that. `is_finish_final` says that it's under way, and
// that the caller couldn't undo finishing it.
pub data Conversation {
  key id: Text,
  name: Text,
  is_name_confirmed: Bool,
  contact: ContactDetails?,
  move: job_types.NamedMove,
  status: Status,
  changed_at: Moment,
  is_resumed: Bool,
  undo_until: Moment?,
  is_finish_final: Bool,
  question: Text,
  reply: Text,
}

// Each list has the newest request first. `places` is none for someone who isn't a mentor, and
// `held` says how many of them are held for waiting members.
pub data Conversations {
  sent: List<Conversation>,
  received: List<Conversation>,
  places: Int?,
  held: Int,
}

export query mine(user: User, db: State, now: Now) -> Conversations {
  // Each entry is one of the caller's own requests, and is about the other person in it.
  claim succeeds and every entry in result.sent {
    db.requests.row(entry.id) is some(saved)
      and saved.member_id == user.id
      and shows(entry, db, saved, saved.mentor_id)
  }

  claim succeeds and every entry in result.received {
    db.requests.row(entry.id) is some(saved)
      and saved.mentor_id == user.id
      and shows(entry, db, saved, saved.member_id)
  }

  // Only whoever finished a mentoring is offered Undo, for just the 24 hours, unless it's final.
  claim succeeds and every entry in result.sent { shows_undo(entry, db, user.id, now) }
  claim succeeds and every entry in result.received { shows_undo(entry, db, user.id, now) }

  // None of their requests is left out.
  claim succeeds and every id: Text {
    if db.requests.row(id)?.member_id == user.id {
      any entry in result.sent { entry.id == id }
    }
  }

  claim succeeds and every id: Text {
    if db.requests.row(id)?.mentor_id == user.id {
      any entry in result.received { entry.id == id }
    }
  }

  claim succeeds and result.places == db.mentors.row(user.id)?.places
  claim succeeds and result.held == db.held_count(user.id)

  Conversations {
    sent: describe_all(db, user, now, access.sent_requests(db, user)),
    received: describe_all(db, user, now, access.received_requests(db, user)),
    places: access.own_mentor(db, user)?.places,
    held: db.held_count(user.id),
  }
}

spec fn shows(entry: Conversation, db: State, request: Request, other_id: Str) -> Bool {
  question = Question.of(entry.question) else return false
  reply = Reply.of(entry.reply) else return false
  db.names.row(other_id) == entry.name
    and entry.is_name_confirmed == (db.confirmed_names.row(other_id) == entry.name)
    and (entry.move.from_id, entry.move.to_id) == (request.from, request.to)
    and (entry.status, entry.changed_at) == (request.status, request.changed_at)
    and db.messages.row(entry.id) == Private(entry.id, Messages { question, reply })
    and shows_contact(entry.contact, db, request, other_id)
}

// The other person's details are there exactly when the request is accepted. Every state that the
// server holds has `has_rows_for_requests`, as `State.invariants` proves.
spec fn shows_contact(shown: ContactDetails?, db: State, request: Request, other_id: Str) -> Bool {
  ContactDetails { email, phone, note } =
    shown else return request.status is not :accepted or not rules.has_rows_for_requests(db)
  request.status is :accepted
    and db.contacts.row(other_id) == Private(other_id, Contact { email, phone, note })
}

spec fn shows_undo(entry: Conversation, db: State, user_id: Str, now: Moment) -> Bool {
  request = db.requests.row(entry.id) else return false
  until = request.changed_at + 24h
  is_final =
    not undoing.has_undo_left(request, user_id) or not undoing.is_latest(db, entry.id, request)
  has_undo =
    request.status is :finished and request.finished_by == user_id and now < until and not is_final
  entry.is_finish_final == (request.status is :accepted and is_final)
    and entry.undo_until == if has_undo { some(until) } else { none }
}

// How many requests and offers are waiting for this user's answer.
export query waiting_count(user: User, db: State) -> Int {
  access.received_requests(db, user).count(((_, request)) => request.status is :waiting)
    + access.own_waits(db, user).count(((_, wait)) => wait.has_offer())
}

fn describe_all(
  db: State,
  user: User,
  now: Moment,
  requests: [(Text, Request)],
) -> List<Conversation> {
  proved require every (id, request) in requests { db.requests.row(id) == request }

  claim every entry in result {
    any (id, request) in requests {
      entry.id == id and shows(entry, db, request, request.other_person(user.id))
    }
  }

  claim every entry in result { shows_undo(entry, db, user.id, now) }
  claim every (id, _) in requests {
    any entry in result { entry.id == id }
  }

  requests.reversed().map(((id, request)) => describe(db, user, now, id, request))
}

fn describe(db: State, user: User, now: Moment, id: Str, request: Request) -> Conversation {
  claim result.id == id
  claim if db.requests.row(id) == request {
    shows(result, db, request, request.other_person(user.id))
      and shows_undo(result, db, user.id, now)
  }

  messages = access.messages(db, user, id) else panic("a request is saved with its messages")
  other_id = request.other_person(user.id)
  Conversation {
    id,
    name: account.name_of(db, other_id),
    is_name_confirmed: db.is_name_confirmed(other_id),
    contact: access.shared_contact(db, user, id).map(contact => contacts.details_of(contact)),
    move: job_types.named_move(db, request.from, request.to),
    status: request.status,
    changed_at: request.changed_at,
    is_resumed: request.status is :accepted and request.finished_by is not none,
    undo_until: undoing.deadline(db, id, request, user, now),
    is_finish_final: request.status is :accepted and undoing.is_final(db, id, request, user),
    question: messages.question,
    reply: messages.reply,
  }
}
