// Proves that no query gives away contact details or messages, even by a count, an order or a
// refusal. Nothing calls this code: main.stet imports it, so that `stet prove` proves it.
//
// Each function runs one query on `db`, and again with the private rows of `other`, which may be
// any at all. Add one for each new query.
import server/backend { Now, Staff, User }
import ./access
import ./account
import ./contacts
import ./conversations
import ./ideas
import ./job_types
import ./overview
import ./profile
import ./search
import ./state { ContactLine, Request, State }
import ./suggestions
import ./undoing
import ./waiting

// ## Queries that depend on no private row

pub fn account_me(db: State, other: State, user: User) -> ProofOnly<Bool> {
  claim result

  agree(db, other, it => account.me(user, it))
}

pub fn conversations_waiting_count(db: State, other: State, user: User) -> ProofOnly<Bool> {
  claim result

  agree(db, other, it => conversations.waiting_count(user, it))
}

pub fn ideas_near(db: State, other: State, user: User, from: Text, to: Text) -> ProofOnly<Bool> {
  claim result

  agree(db, other, it => ideas.near(user, it, from, to))
}

pub fn job_types_list(db: State, other: State, user: User) -> ProofOnly<Bool> {
  claim result

  agree(db, other, it => job_types.list(user, it))
}

pub fn overview_totals(db: State, other: State, staff: Staff) -> ProofOnly<Bool> {
  claim result

  agree(db, other, it => overview.totals(staff, it))
}

pub fn overview_wanted(db: State, other: State, staff: Staff) -> ProofOnly<Bool> {
  claim result

  agree(db, other, it => overview.wanted(staff, it))
}

pub fn profile_mine(db: State, other: State, user: User) -> ProofOnly<Bool> {
  claim result

  agree(db, other, it => profile.mine(user, it))
}

pub fn search_mentors(
  db: State,
  other: State,
  user: User,
  now: Now,
  from: Text,
  to: Text,
) -> ProofOnly<Bool> {
  claim result

  agree(db, other, it => search.mentors(user, it, now, from, to))
}

pub fn suggestions_list(db: State, other: State, staff: Staff) -> ProofOnly<Bool> {
  claim result

  agree(db, other, it => suggestions.list(staff, it))
}

pub fn waiting_mine(db: State, other: State, user: User) -> ProofOnly<Bool> {
  claim result

  agree(db, other, it => waiting.mine(user, it))
}

// ## Queries that depend only on those that the caller may see

pub fn contacts_mine(db: State, other: State, user: User) -> ProofOnly<Bool> {
  proved require differ_only_in_secrets(db, other, user.id)
  claim result

  agree(db, other, it => contacts.mine(user, it))
}

// `contacts.to_share` only fetches this function's arguments.
pub fn contacts_as_shared(
  db: State,
  other: State,
  user: User,
  address: ContactLine,
) -> ProofOnly<Bool> {
  proved require differ_only_in_secrets(db, other, user.id)
  claim result

  agree(db, other, it => contacts.as_shared(user, it, address))
}

pub fn conversations_mine(db: State, other: State, user: User, now: Now) -> ProofOnly<Bool> {
  proved require differ_only_in_secrets(db, other, user.id)
  claim result

  changed = with_private_rows(db, other)
  first = conversations.mine(user, db, now) catch _ { return proof_only(false) }
  second = conversations.mine(user, changed, now) catch _ { return proof_only(false) }
  prove identical(access.sent_requests(db, user), access.sent_requests(changed, user))
  prove identical(access.received_requests(db, user), access.received_requests(changed, user))
  prove first.sent.size == second.sent.size and first.received.size == second.received.size
  prove every id: Text {
    identical(access.messages(db, user, id), access.messages(changed, user, id))
  }

  prove every id: Text {
    identical(access.shared_contact(db, user, id), access.shared_contact(changed, user, id))
  }

  prove every id: Text {
    every request: Request {
      undoing.is_latest(db, id, request) == undoing.is_latest(changed, id, request)
    }
  }

  prove every at in 0..first.sent.size { identical(first.sent[at], second.sent[at]) }
  prove every at in 0..first.received.size { identical(first.received[at], second.received[at]) }
  proof_only(identical(first, second))
}

// ## What's compared

// This doesn't use access.stet, or a mistake there would change the rule along with the code.
spec fn differ_only_in_secrets(db: State, other: State, user_id: Str) -> Bool {
  every id: Text {
    may_see_contact = id == user_id or are_mentoring(db, user_id, id)
    may_see_messages =
      db.requests.row(id)?.member_id == user_id or db.requests.row(id)?.mentor_id == user_id
    (not may_see_contact or identical(db.contacts.row(id), other.contacts.row(id)))
      and (not may_see_messages or identical(db.messages.row(id), other.messages.row(id)))
  }
}

spec fn are_mentoring(db: State, first_id: Str, second_id: Str) -> Bool {
  any id: Text {
    db.requests.row(id) is some(request)
      and request.status is :accepted
      and ((request.member_id == first_id and request.mentor_id == second_id)
        or (request.member_id == second_id and request.mentor_id == first_id))
  }
}

type Outcome<T, E> = replied(T) | refused(E)

fn outcome<T, E>(db: State, run: fn(State) -> T fails E) -> Outcome<T, E> {
  :replied(run(db) catch refusal { return :refused(refusal) })
}

// Whether a query ends in the same way on `db` as it would with the private rows of `other`.
fn agree<T, E>(db: State, other: State, run: fn(State) -> T fails E) -> ProofOnly<Bool>
    fails nothing {
  (first, second) = (outcome(db, run), outcome(with_private_rows(db, other), run))
  proof_only(identical(first, second))
}

fn with_private_rows(db: State, other: State) -> State {
  var changed = copy db
  changed.contacts = copy other.contacts
  changed.messages = copy other.messages
  changed
}
