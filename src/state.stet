// What the server saves. Rows are held in memory, and each change is synced to a log on disk before
// the reply is sent. Of this module's two parts, state_places.stet counts a mentor's places, and
// state_rules.stet applies the rules that every change has to follow.
import server/members
import server/private_rows { Private }
import server/saved_state
import server/store
import ./careers { Career }
import ./labels
import ./roles { Role }
import ./rules

part state_places, state_rules

// ## People

// A form shows the message that follows each `where`.
pub type UserName = Text
  where not it.is_blank() and it.char_count() <= 100, "Enter a name of up to 100 characters."

pub type ContactLine = Text where it.char_count() <= 320, "Keep this to 320 characters."

pub data Contact { email: ContactLine, phone: ContactLine = "", note: ContactLine = "" }

// ## Job types

pub type Label = Text
  where not it.is_blank() and it.char_count() <= 50, "Enter a name of up to 50 characters."

// `field` groups related types, as "Education" does teachers and lecturers.
pub data JobType { name: Label, field: Label, is_retired: Bool = false }

// A rule keeps the names apart. A unique index would stop the server from starting if an earlier
// release had saved two that look alike.
pub data JobTypeIndexes { name: store.Index<Text> }

pub JobTypeIndexes is store.Indexes<Text, JobType> {
  fn add_keys(edit self, _id: Text, job_type: JobType) { @name.add(labels.key(job_type.name)) }
}

pub data Suggestion { name: Label, member_id: Text }
pub data SuggestionIndexes { name: store.Index<Text> }

pub SuggestionIndexes is store.Indexes<Text, Suggestion> {
  fn add_keys(edit self, _key: Text, suggestion: Suggestion) {
    @name.add(labels.key(suggestion.name))
  }
}

// ## Mentors

pub type Introduction = Text where it.char_count() <= 600, "Keep this to 600 characters."
pub type Places = Int where 1 <= it <= 20, "Choose from 1 to 20 mentees."

// `places` is the most mentees that they'll have at once. `is_listed` is false during a break.
pub data Mentor { introduction: Introduction, career: Career, places: Places, is_listed: Bool }

// `job_type` finds the listed mentors who have held a type of job.
pub data MentorIndexes { job_type: store.Index<Text> }

pub MentorIndexes is store.Indexes<Text, Mentor> {
  fn add_keys(edit self, _id: Text, mentor: Mentor) {
    if not mentor.is_listed { return }
    for job in mentor.career { @job_type.add(job.type_id) }
  }
}

// ## Requests

// A member is a mentee for as long as their request is `accepted`. It's `canceled` if either
// person's account is disabled while it's open.
pub type Status = waiting | accepted | declined | withdrawn | finished | canceled

// `from` and `to` are the ids of job types, and `changed_at` is when it got its present status.
// `finished_by` is the id of whoever last finished it, and stays if they undo that. It's none for a
// mentoring that was finished before there was Undo. Each of the two has one undo.
pub data Request {
  member_id: Text,
  mentor_id: Text,
  from: Text,
  to: Text,
  status: Status,
  asked_at: Moment,
  changed_at: Moment,
  finished_by: Text? = none,
  member_has_undone: Bool = false,
  mentor_has_undone: Bool = false,
}

pub fn Request.is_open(self) -> Bool { @status is :waiting | :accepted }

pub fn Request.involves(self, user_id: Str) -> Bool {
  @member_id == user_id or @mentor_id == user_id
}

pub fn Request.other_person(self, user_id: Str) -> Text {
  if @member_id == user_id { @mentor_id } else { @member_id }
}

pub data RequestIndexes {
  member: store.Index<Text>,
  mentor: store.Index<Text>,
  accepted_by: store.Index<Text>,
  pair: store.Index<(Text, Text)>,
  open_pair: store.Index<(Text, Text)>,
}

pub RequestIndexes is store.Indexes<Text, Request> {
  fn add_keys(edit self, _id: Text, request: Request) {
    // Each index gets just the one key, and only from the requests that it's for.
    claim gains_only(old @member, @member, request.member_id, true)
    claim gains_only(old @mentor, @mentor, request.mentor_id, true)
    claim gains_only(old @accepted_by, @accepted_by, request.mentor_id, request.status is :accepted)
    claim gains_only(old @pair, @pair, (request.member_id, request.mentor_id), true)
    claim gains_only(
      old @open_pair,
      @open_pair,
      (request.member_id, request.mentor_id),
      request.status is :waiting | :accepted,
    )

    @member.add(request.member_id)
    @mentor.add(request.mentor_id)
    @pair.add((request.member_id, request.mentor_id))
    if request.status is :accepted { @accepted_by.add(request.mentor_id) }
    if request.is_open() {
      @open_pair.add_unique((request.member_id, request.mentor_id))
    }
  }
}

spec fn gains_only<K: store.SavedKey + Equal>(
  before: store.Index<K>,
  after: store.Index<K>,
  added: K,
  is_added: Bool,
) -> Bool {
  every key: K {
    after.has(key) == (before.has(key) or (is_added and key == added))
  }
}

pub type Question = Text
  where not it.is_blank() and it.char_count() <= 1_000, "Write a message of up to 1,000 characters."

pub type Reply = Text where it.char_count() <= 1_000, "Keep this to 1,000 characters."

// What the two people in a request wrote to each other.
pub data Messages { question: Question, reply: Reply = "" }

// ## Waiting lists

// One of a mentor's places, kept for a waiting member. It's an offer until they ask that mentor,
// and then has their request's id.
pub data Hold { mentor_id: Text, until: Moment, request_id: Text? = none }

// A member's turn for one move. `from` and `to` are the ids of job types, and `tried` has those of
// the mentors whose offers they passed on or took up. `ask_again_at` is the next time that a mentor
// who declined them can be asked again, which may bring an offer.
pub data Wait {
  member_id: Text,
  from: Text,
  to: Text,
  hold: Hold? = none,
  tried: List<Text> = [],
  ask_again_at: Moment? = none,
}

pub fn Wait.move(self) -> (Str, Str) { (@from, @to) }

pub fn Wait.has_offer(self) -> Bool { @hold is some(hold) and hold.request_id is none }

pub data WaitIndexes {
  member: store.Index<Text>,
  move: store.Index<(Text, Text)>,
  member_move: store.Index<(Text, Text, Text)>,
  held_by: store.Index<Text>,
  held_pair: store.Index<(Text, Text)>,
  due: store.Due,
}

pub WaitIndexes is store.Indexes<Text, Wait> {
  fn add_keys(edit self, _id: Text, wait: Wait) {
    @member.add(wait.member_id)
    @move.add((wait.from, wait.to))
    @member_move.add_unique((wait.member_id, wait.from, wait.to))
    if wait.hold is some(hold) {
      @held_by.add(hold.mentor_id)
      @held_pair.add_unique((wait.member_id, hold.mentor_id))
    }

    // While it has a hold, a wait has no use for another mentor.
    @due.add(if wait.hold is some(hold) { hold.until } else { wait.ask_again_at })
  }
}

// The last mail to a member about a mentor's offers. The next has to wait for `quiet_until`.
// `offer_until` is the deadline of the offer that it was about, which tells that from a later one.
pub data OfferMail { quiet_until: Moment, offer_until: Moment }
pub data OfferMailIndexes { due: store.Due }

pub OfferMailIndexes is store.Indexes<(Text, Text), OfferMail> {
  fn add_keys(edit self, _pair: (Text, Text), mail: OfferMail) { @due.add(mail.quiet_until) }
}

// ## The store

// A row about a person has their user id as its key.
pub type State {
  pub names: store.Table<Text, UserName> = store.Table(),
  pub contacts: store.Table<Text, Private<Contact>> = store.Table(),
  pub job_types: store.Table<Text, JobType, store.InMemory, JobTypeIndexes> = store.Table(),
  pub readonly mentors: store.Table<Text, Mentor, store.InMemory, MentorIndexes> = store.Table(),
  pub requests: store.Table<Text, Request, store.InMemory, RequestIndexes> = store.Table(),

  // Each row's key is the `unicode.name_key` of its name, since earlier releases saved them so.
  // Names are now compared by the looser `labels.key`, so the index has that. Keying the rows by it
  // would take a migration, in which two saved look-alikes would collide.
  pub suggestions: store.Table<Text, Suggestion, store.InMemory, SuggestionIndexes> = store.Table(),

  // Each row's key and owner are both the id of its request.
  pub messages: store.Table<Text, Private<Messages>> = store.Table(),

  // The name that an admin confirmed or gave, for as long as it's that account's name.
  pub readonly confirmed_names: store.Table<Text, UserName> = store.Table(),

  // Each row's key is a new id, so the oldest wait comes first. No key is sent to a page.
  pub waits: store.Table<Text, Wait, store.InMemory, WaitIndexes> = store.Table(),

  // Each row's key is the member's id and the mentor's, so it outlasts leaving and rejoining.
  pub offer_mails: store.Table<(Text, Text), OfferMail, store.InMemory, OfferMailIndexes> =
    store.Table(),
}

pub fn State.new() -> State { State {} }

pub fn State.is_name_confirmed(self, id: Str) -> Bool {
  claim result == (@names.row(id) is not none and @confirmed_names.row(id) == @names.row(id))

  @confirmed_names.get(id) is some(name) and @names.get(id) == name
}

// main.stet says which routes may use this.
pub fn State.confirm_name(edit self, id: Str, name: UserName) { @confirmed_names.put(id, name) }

pub fn State.unconfirm_name(edit self, id: Str) { @confirmed_names.remove(id) }

// These two are the only ways to change a mentor, and main.stet says which route may use each.
pub fn State.save_mentor(edit self, id: Str, mentor: Mentor) { @mentors.put(id, mentor) }

pub fn State.hide_mentor(edit self, id: Str) {
  _ = @mentors.update(id, mentor => { mentor.is_listed = false })
}

pub fn State.wait_for(self, member_id: Str, from: Str, to: Str) -> (Text, Wait)? {
  @waits.find(it => it.member_move, (member_id, from, to))
}

pub fn State.end_wait(edit self, member_id: Str, from: Str, to: Str) {
  if @wait_for(member_id, from, to) is some((id, _)) { @waits.remove(id) }
}

pub spec fn State.differs_only_in_waits(self, was: State) -> Bool {
  identical(self, State { ..was, waits: @waits })
}

pub State is store.Tables

pub const database = saved_state.Database<State>.new()

// Users sign in with an email address that they've shown is theirs. Their session is in a cookie.
pub const store_options: saved_state.Options = saved_state.Options {
  members: members.Options {
    token_transport: :cookie,
    names: :confirmed_emails,
    top_role: Role.admin.rank(),  // This lets one admin remove another who has left.
  },
}
