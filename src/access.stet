// Who may see and do what. A member's queries and mutations get their rows from these functions.
// Those that are only for coordinators take `Staff`, which refuses everyone else.
import calls
import server/backend { Staff, Tx, User }
import server/private_rows
import ./roles { Role }
import ./state { Contact, JobType, Mentor, Messages, Request, State, Status, Wait }

pub fn is_coordinator(user: User) -> Bool { user.role >= Role.coordinator.rank() }
pub fn is_admin(user: User) -> Bool { user.role >= Role.admin.rank() }

// ## Job types

// Every member may read the whole list.
pub fn job_types(db: State, _user: User) -> List<(Text, JobType)> { db.job_types.all().to_list() }

pub fn job_type_to_change(db: State, _coordinator: Staff, id: Str) -> JobType {
  db.job_types.get(id) else fail calls.not_found("There's no such job type.")
}

// ## Mentors

pub fn own_mentor(db: State, user: User) -> Mentor? { db.mentors.get(user.id) }

// The mentors whom this user can find, with their ids. That's everyone else who isn't on a break.
pub fn findable_mentors(db: State, user: User) -> List<(Text, Mentor)> {
  claim every (id, mentor) in result {
    identical(db.mentors.row(id), some(mentor)) and mentor.is_listed and id != user.id
  }

  claim every id: Text {
    if db.mentors.row(id) is some(saved) and saved.is_listed and id != user.id {
      any at in 0..result.size { result[at].0 == id }
    }
  }

  claim every later in 0..result.size {
    every earlier in 0..later { result[earlier].0 < result[later].0 }
  }

  db.mentors.all().to_list().filter(((id, mentor)) => mentor.is_listed and id != user.id)
}

pub fn listed_mentor(db: State, _user: User, id: Str) -> Mentor {
  if db.mentors.get(id) is some(mentor) and mentor.is_listed { return mentor }
  fail calls.not_found("That mentor isn't taking requests.")
}

// ## Requests

pub fn sent_requests(db: State, user: User) -> List<(Text, Request)> {
  claim every (id, request) in result {
    db.requests.row(id) == request and request.member_id == user.id
  }

  claim every id: Text {
    if db.requests.row(id) is some(saved) and saved.member_id == user.id { result.has((id, saved)) }
  }

  claim has_no_repeats(result)

  db.requests.all_with_key(it => it.member, user.id).to_list()
}

pub fn requests_between(db: State, member_id: Str, mentor_id: Str) -> List<(Text, Request)> {
  claim every (id, request) in result {
    db.requests.row(id) == request
      and request.member_id == member_id
      and request.mentor_id == mentor_id
  }

  claim every id: Text {
    if db.requests.row(id) is some(saved)
        and saved.member_id == member_id
        and saved.mentor_id == mentor_id {
      result.has((id, saved))
    }
  }

  db.requests.all_with_key(it => it.pair, (member_id, mentor_id)).to_list()
}

pub fn received_requests(db: State, user: User) -> List<(Text, Request)> {
  claim every (id, request) in result {
    db.requests.row(id) == request and request.mentor_id == user.id
  }

  claim every id: Text {
    if db.requests.row(id) is some(saved) and saved.mentor_id == user.id { result.has((id, saved)) }
  }

  claim has_no_repeats(result)

  db.requests.all_with_key(it => it.mentor, user.id).to_list()
}

spec fn has_no_repeats(requests: [(Text, Request)]) -> Bool {
  every later in 0..requests.size {
    every earlier in 0..later { requests[earlier].0 != requests[later].0 }
  }
}

// Returns the request if whoever is making this change may give it that status.
pub fn request_to_change(db: State, tx: Tx, id: Str, status: Status) -> Request {
  request = db.requests.get(id) else fail calls.not_found()
  if not request.involves(tx.user_id) { fail calls.not_found() }
  if status_refusal(status, is_mentor: request.mentor_id == tx.user_id) is some(reason) {
    fail calls.forbidden(reason)
  }

  request
}

table status_refusal(status: Status, is_mentor: Bool) -> Str? {
  :accepted or :declined | false => "Only the mentor can answer a request."
  :withdrawn             | true  => "Only the member who asked can withdraw a request."
  :waiting               | _     => "A request can't be reopened."
  :canceled              | _     => "A request is canceled only when an account is disabled."
  _                      | _     => none
}

pub fn own_request(db: State, tx: Tx, id: Str) -> Request {
  if db.requests.get(id) is some(request) and request.involves(tx.user_id) { return request }
  fail calls.not_found("You have no such conversation.")
}

pub fn is_finisher(request: Request, user_id: Str) -> Bool {
  request.status is :finished and request.finished_by == user_id
}

// A hold gives way to a mentee whom the mentor chooses to have back.
pub fn may_take_held_place(request: Request, user_id: Str) -> Bool { user_id == request.mentor_id }

pub fn messages(db: State, user: User, request_id: Str) -> Messages? {
  claim if result is not none {
    db.requests.get(request_id) is some(saved)
      and (saved.member_id == user.id or saved.mentor_id == user.id)
  }

  request = try db.requests.get(request_id)
  if not request.involves(user.id) { return none }
  stored = try db.messages.get(request_id)
  try stored.read(private_rows.read_as(request_id))
}

// ## Waiting lists

pub fn own_waits(db: State, user: User) -> List<(Text, Wait)> {
  claim every (id, wait) in result { db.waits.row(id) == wait and wait.member_id == user.id }
  claim every id: Text {
    if db.waits.row(id) is some(saved) and saved.member_id == user.id { result.has((id, saved)) }
  }

  db.waits.all_with_key(it => it.member, user.id).to_list()
}

// ## Contact details

pub fn own_contact(db: State, user: User) -> Contact? {
  claim before private_rows.read_as(owner) { owner == user.id }

  stored = try db.contacts.get(user.id)
  try stored.read(private_rows.read_as(user.id))
}

// Returns the details of the other person in a request, if this user may see them.
pub fn shared_contact(db: State, user: User, request_id: Str) -> Contact? {
  // Someone's details are opened only for their present mentor or mentee.
  claim before private_rows.read_as(owner) {
    db.requests.get(request_id) is some(saved)
      and saved.status is :accepted
      and ((saved.member_id == user.id and saved.mentor_id == owner)
        or (saved.mentor_id == user.id and saved.member_id == owner))
  }

  request = try db.requests.get(request_id)
  if request.status is not :accepted or not request.involves(user.id) { return none }
  other_id = request.other_person(user.id)
  stored = try db.contacts.get(other_id)
  try stored.read(private_rows.read_as(other_id))
}
