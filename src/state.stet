// What the server saves. Rows are held in memory, and each change is synced to a log on disk before
// the reply is sent. rules.stet has the rules that every change has to follow.
import server/members
import server/private_rows { Private }
import server/saved_state
import server/store
import ./careers { Career }
import ./labels
import ./roles { Role }
import ./rules

// ## People

// A form shows the message that follows each `where`.
pub type UserName = Text
  where not it.is_blank() and it.char_count() <= 100, "Enter a name of up to 100 characters."

pub type ContactLine = Text where it.char_count() <= 320, "Keep this to 320 characters."

pub data Contact { email: ContactLine, phone: ContactLine = "", note: ContactLine = "" }

// ## Job types

pub type Label = Text
  where not it.is_blank() and it.char_count() <= 50, "Enter a name of up to 50 characters."

// `field` groups related types, as "Education" does teachers and lecturers.
pub data JobType { name: Label, field: Label, is_retired: Bool = false }

// A rule keeps the names apart. A unique index would stop the server from starting if an earlier
// release had saved two that look alike.
pub data JobTypeIndexes { name: store.Index<Text> }

pub JobTypeIndexes is store.Indexes<Text, JobType> {
  fn add_keys(edit self, _id: Text, job_type: JobType) { @name.add(labels.key(job_type.name)) }
}

pub data Suggestion { name: Label, member_id: Text }
pub data SuggestionIndexes { name: store.Index<Text> }

pub SuggestionIndexes is store.Indexes<Text, Suggestion> {
  fn add_keys(edit self, _key: Text, suggestion: Suggestion) {
    @name.add(labels.key(suggestion.name))
  }
}

// ## Mentors

pub type Introduction = Text where it.char_count() <= 600, "Keep this to 600 characters."
pub type Places = Int where 1 <= it <= 20, "Choose from 1 to 20 mentees."

// `places` is the most mentees that they'll have at once. `is_listed` is false during a break.
pub data Mentor { introduction: Introduction, career: Career, places: Places, is_listed: Bool }

// `job_type` finds the listed mentors who have held a type of job.
pub data MentorIndexes { job_type: store.Index<Text> }

pub MentorIndexes is store.Indexes<Text, Mentor> {
  fn add_keys(edit self, _id: Text, mentor: Mentor) {
    if not mentor.is_listed { return }
    for job in mentor.career { @job_type.add(job.type_id) }
  }
}

// ## Requests

// A member is a mentee for as long as their request is `accepted`. It's `canceled` if either
// person's account is disabled while it's open.
pub type Status = waiting | accepted | declined | withdrawn | finished | canceled

// `from` and `to` are the ids of job types, and `changed_at` is when it got its present status.
// `finished_by` is the id of whoever last finished it, and stays if they undo that. It's none for a
// mentoring that was finished before there was Undo. Each of the two has one undo.
pub data Request {
  member_id: Text,
  mentor_id: Text,
  from: Text,
  to: Text,
  status: Status,
  asked_at: Moment,
  changed_at: Moment,
  finished_by: Text? = none,
  member_has_undone: Bool = false,
  mentor_has_undone: Bool = false,
}

pub fn Request.is_open(self) -> Bool { @status is :waiting | :accepted }

pub fn Request.involves(self, user_id: Str) -> Bool {
  @member_id == user_id or @mentor_id == user_id
}

pub fn Request.other_person(self, user_id: Str) -> Text {
  if @member_id == user_id { @mentor_id } else { @member_id }
}

pub data RequestIndexes {
  member: store.Index<Text>,
  mentor: store.Index<Text>,
  accepted_by: store.Index<Text>,
  pair: store.Index<(Text, Text)>,
  open_pair: store.Index<(Text, Text)>,
}

pub RequestIndexes is store.Indexes<Text, Request> {
  fn add_keys(edit self, _id: Text, request: Request) {
    // Each index gets just the one key, and only from the requests that it's for.
    claim gains_only(old @member, @member, request.member_id, true)
    claim gains_only(old @mentor, @mentor, request.mentor_id, true)
    claim gains_only(old @accepted_by, @accepted_by, request.mentor_id, request.status is :accepted)
    claim gains_only(old @pair, @pair, (request.member_id, request.mentor_id), true)
    claim gains_only(
      old @open_pair,
      @open_pair,
      (request.member_id, request.mentor_id),
      request.status is :waiting | :accepted,
    )

    @member.add(request.member_id)
    @mentor.add(request.mentor_id)
    @pair.add((request.member_id, request.mentor_id))
    if request.status is :accepted { @accepted_by.add(request.mentor_id) }
    if request.is_open() {
      @open_pair.add_unique((request.member_id, request.mentor_id))
    }
  }
}

spec fn gains_only<K: store.SavedKey + Equal>(
  before: store.Index<K>,
  after: store.Index<K>,
  added: K,
  is_added: Bool,
) -> Bool {
  every key: K {
    after.has(key) == (before.has(key) or (is_added and key == added))
  }
}

pub type Question = Text
  where not it.is_blank() and it.char_count() <= 1_000, "Write a message of up to 1,000 characters."

pub type Reply = Text where it.char_count() <= 1_000, "Keep this to 1,000 characters."

// What the two people in a request wrote to each other.
pub data Messages { question: Question, reply: Reply = "" }

// ## Waiting lists

// One of a mentor's places, kept for a waiting member. It's an offer until they ask that mentor,
// and then has their request's id.
pub data Hold { mentor_id: Text, until: Moment, request_id: Text? = none }

// A member's turn for one move. `from` and `to` are the ids of job types, and `tried` has those of
// the mentors whose offers they passed on or took up. `ask_again_at` is the next time that a mentor
// who declined them can be asked again, which may bring an offer.
pub data Wait {
  member_id: Text,
  from: Text,
  to: Text,
  hold: Hold? = none,
  tried: List<Text> = [],
  ask_again_at: Moment? = none,
}

pub fn Wait.move(self) -> (Str, Str) { (@from, @to) }

pub fn Wait.has_offer(self) -> Bool { @hold is some(hold) and hold.request_id is none }

pub data WaitIndexes {
  member: store.Index<Text>,
  move: store.Index<(Text, Text)>,
  member_move: store.Index<(Text, Text, Text)>,
  held_by: store.Index<Text>,
  held_pair: store.Index<(Text, Text)>,
  due: store.Due,
}

pub WaitIndexes is store.Indexes<Text, Wait> {
  fn add_keys(edit self, _id: Text, wait: Wait) {
    @member.add(wait.member_id)
    @move.add((wait.from, wait.to))
    @member_move.add_unique((wait.member_id, wait.from, wait.to))
    if wait.hold is some(hold) {
      @held_by.add(hold.mentor_id)
      @held_pair.add_unique((wait.member_id, hold.mentor_id))
    }

    // While it has a hold, a wait has no use for another mentor.
    @due.add(if wait.hold is some(hold) { hold.until } else { wait.ask_again_at })
  }
}

// The last mail to a member about a mentor's offers. The next has to wait for `quiet_until`.
// `offer_until` is the deadline of the offer that it was about, which tells that from a later one.
pub data OfferMail { quiet_until: Moment, offer_until: Moment }
pub data OfferMailIndexes { due: store.Due }

pub OfferMailIndexes is store.Indexes<(Text, Text), OfferMail> {
  fn add_keys(edit self, _pair: (Text, Text), mail: OfferMail) { @due.add(mail.quiet_until) }
}

// ## The store

// A row about a person has their user id as its key.
pub type State {
  pub names: store.Table<Text, UserName> = store.Table(),
  pub contacts: store.Table<Text, Private<Contact>> = store.Table(),
  pub job_types: store.Table<Text, JobType, store.InMemory, JobTypeIndexes> = store.Table(),
  pub readonly mentors: store.Table<Text, Mentor, store.InMemory, MentorIndexes> = store.Table(),
  pub requests: store.Table<Text, Request, store.InMemory, RequestIndexes> = store.Table(),

  // Each row's key is the `unicode.name_key` of its name.
  pub suggestions: store.Table<Text, Suggestion, store.InMemory, SuggestionIndexes> = store.Table(),

  // Each row's key and owner are both the id of its request.
  pub messages: store.Table<Text, Private<Messages>> = store.Table(),

  // The name that an admin confirmed or gave, for as long as it's that account's name.
  pub readonly confirmed_names: store.Table<Text, UserName> = store.Table(),

  // Each row's key is a new id, so the oldest wait comes first. No key is sent to a page.
  pub waits: store.Table<Text, Wait, store.InMemory, WaitIndexes> = store.Table(),

  // Each row's key is the member's id and the mentor's, so it outlasts leaving and rejoining.
  pub offer_mails: store.Table<(Text, Text), OfferMail, store.InMemory, OfferMailIndexes> =
    store.Table(),
}

pub fn State.new() -> State { State {} }

pub fn State.is_name_confirmed(self, id: Str) -> Bool {
  claim result == (@names.row(id) is not none and @confirmed_names.row(id) == @names.row(id))

  @confirmed_names.get(id) is some(name) and @names.get(id) == name
}

// main.stet says which routes may use this.
pub fn State.confirm_name(edit self, id: Str, name: UserName) { @confirmed_names.put(id, name) }

pub fn State.unconfirm_name(edit self, id: Str) { @confirmed_names.remove(id) }

// These two are the only ways to change a mentor, and main.stet says which route may use each.
pub fn State.save_mentor(edit self, id: Str, mentor: Mentor) { @mentors.put(id, mentor) }

pub fn State.hide_mentor(edit self, id: Str) {
  _ = @mentors.update(id, mentor => { mentor.is_listed = false })
}

pub fn State.mentee_count(self, mentor_id: Str) -> Int {
  // The index counts each request that this mentor has accepted, and no other. A store stops
  // counting at 2^50.
  claim result == min(@mentees_of(mentor_id), 1 << 50)

  @requests.count_by(it => it.accepted_by, mentor_id)
}

pub spec fn State.mentees_of(self, mentor_id: Str) -> Int {
  @requests.contents()
    .filter((_, request) => request.mentor_id == mentor_id and request.status is :accepted)
    .size()
}

pub proof fn only_accepting_adds_mentees(before: State, after: State, id: Str, mentor_id: Str) {
  require after.requests.differs_only_at(before.requests, id)
  require before.requests.row(id) is none and after.requests.row(id)?.status == :waiting
  claim after.mentees_of(mentor_id) == before.mentees_of(mentor_id)

  earlier = before.requests.contents()
    .filter((_, request) => request.mentor_id == mentor_id and request.status is :accepted)
  later = after.requests.contents()
    .filter((_, request) => request.mentor_id == mentor_id and request.status is :accepted)
  prove every key: Text { earlier.has(key) == later.has(key) }
}

pub proof fn one_request_adds_one_mentee(before: State, after: State, id: Str, mentor_id: Str) {
  require after.requests.differs_only_at(before.requests, id)
  claim after.mentees_of(mentor_id) <= before.mentees_of(mentor_id) + 1

  earlier = before.requests.contents()
    .filter((_, request) => request.mentor_id == mentor_id and request.status is :accepted)
  later = after.requests.contents()
    .filter((_, request) => request.mentor_id == mentor_id and request.status is :accepted)
  prove every key: Text { earlier.without(id).get(key) == later.without(id).get(key) }
  prove earlier.without(id).size() == later.without(id).size()
}

pub fn State.held_count(self, mentor_id: Str) -> Int {
  claim result == min(@holds_with(mentor_id), 1 << 50)

  @waits.count_by(it => it.held_by, mentor_id)
}

pub spec fn State.holds_with(self, mentor_id: Str) -> Int {
  @waits.contents().filter((_, wait) => wait.hold?.mentor_id == mentor_id).size()
}

pub proof fn counted_hold_exists(db: State, mentor_id: Str) {
  claim db.holds_with(mentor_id) == 0
    or any id: Text { db.waits.row(id)?.hold?.mentor_id == mentor_id }
}

// The server saves every wait with this. It's a plain `put`, with what a proof needs to know about
// the counts.
pub fn State.put_wait(edit self, id: Str, take wait: Wait) {
  claim @waits.differs_only_at(old @waits, id) and @waits.row(id) == wait
  claim every mentor_id: Text { moves_by_one_wait(old self, self, id, mentor_id) }

  @waits.put(id, wait)
  prove every mentor_id: Text { moves_by_one_wait(old self, self, id, mentor_id) } by {
    holds_follow_edit(old self, self, id, mentor_id)
  }
}

spec fn moves_by_one_wait(before: State, after: State, id: Str, mentor_id: Str) -> Bool {
  after.holds_with(mentor_id) - holds_in(after.waits.row(id), mentor_id)
    == before.holds_with(mentor_id) - holds_in(before.waits.row(id), mentor_id)
}

proof fn holds_follow_edit(before: State, after: State, id: Str, mentor_id: Str) {
  require after.waits.differs_only_at(before.waits, id)
  claim moves_by_one_wait(before, after, id, mentor_id)

  earlier = before.waits.contents().filter((_, wait) => wait.hold?.mentor_id == mentor_id)
  later = after.waits.contents().filter((_, wait) => wait.hold?.mentor_id == mentor_id)
  prove earlier.size() == earlier.without(id).size() + holds_in(before.waits.row(id), mentor_id)
  prove later.size() == later.without(id).size() + holds_in(after.waits.row(id), mentor_id)
  prove every key: Text { earlier.without(id).get(key) == later.without(id).get(key) }
  prove earlier.without(id).size() == later.without(id).size()
}

spec fn holds_in(wait: Wait?, mentor_id: Str) -> Int {
  if wait?.hold?.mentor_id == mentor_id { 1 } else { 0 }
}

pub fn State.is_held_for(self, member_id: Str, mentor_id: Str) -> Bool {
  claim result == @has_hold(member_id, mentor_id)

  @waits.count_by(it => it.held_pair, (member_id, mentor_id)) > 0
}

pub spec fn State.has_hold(self, member_id: Str, mentor_id: Str) -> Bool {
  any id: Text {
    @waits.row(id) is some(wait)
      and wait.member_id == member_id
      and wait.hold?.mentor_id == mentor_id
  }
}

pub fn State.free_places(self, mentor_id: Str) -> Int {
  claim result == @room(mentor_id)

  places: Int = @mentors.read(mentor_id, mentor => Int(mentor.places)) else 0
  places - @mentee_count(mentor_id) - @held_count(mentor_id)
}

// The places that are neither taken nor held.
pub spec fn State.room(self, mentor_id: Str) -> Int {
  (@mentors.row(mentor_id)?.places else 0)
    - min(@mentees_of(mentor_id), 1 << 50)
    - min(@holds_with(mentor_id), 1 << 50)
}

// A place that's held for a member is free to them.
pub fn State.places_open_to(self, member_id: Str, mentor_id: Str) -> Int {
  claim result == @room(mentor_id) + if @has_hold(member_id, mentor_id) { 1 } else { 0 }

  @free_places(mentor_id) + if @is_held_for(member_id, mentor_id) { 1 } else { 0 }
}

pub fn State.wait_for(self, member_id: Str, from: Str, to: Str) -> (Text, Wait)? {
  @waits.find(it => it.member_move, (member_id, from, to))
}

pub fn State.end_wait(edit self, member_id: Str, from: Str, to: Str) {
  if @wait_for(member_id, from, to) is some((id, _)) { @waits.remove(id) }
}

pub spec fn State.differs_only_in_waits(self, was: State) -> Bool {
  identical(self, State { ..was, waits: @waits })
}

pub State is store.Tables

pub const database = saved_state.Database<State>.new()

// Users sign in with an email address that they've shown is theirs. Their session is in a cookie.
pub const store_options: saved_state.Options = saved_state.Options {
  members: members.Options {
    token_transport: :cookie,
    names: :confirmed_emails,
    top_role: Role.admin.rank(),  // This lets one admin remove another who has left.
  },
}

pub State is saved_state.Stored {
  keeps_members = true
  keeps_jobs = true
  staff_role = Role.coordinator.rank()  // The lowest rank for an export that takes `Staff`.

  // This runs after every change. If a rule is broken, nothing is saved. Each `proved require` has
  // `stet prove` show that no mutation can break its rule, including one that's added later.
  fn rules(before: State, after: State, edit tx: saved_state.Tx) {
    // A new table won't compile until it's listed here, as a reminder to give it a rule.
    State {
      names: _,
      contacts: _,
      job_types: _,
      suggestions: _,
      mentors: _,
      requests: _,
      messages: _,
      confirmed_names: _,
      waits: _,
      offer_mails: _,
    } = after

    own_name = tx.keeps_rule(
      "only an admin can set someone else's name",
      rules.only_own_name(before, after, tx),
    )
    proved require own_name

    confirmed_by_admin = tx.keeps_rule(
      "only an admin confirms a name, or takes that back",
      rules.names_confirmed_by_admin(before, after, tx),
    )
    proved require confirmed_by_admin

    own_contact = tx.keeps_rule(
      "only their owner changes contact details",
      rules.only_own_contact(before, after, tx),
    )
    proved require own_contact

    by_coordinator = tx.keeps_rule(
      "only a coordinator changes the job types",
      rules.types_by_coordinator(before, after, tx),
    )
    proved require by_coordinator

    types_stay = tx.keeps_rule("a job type is never deleted", rules.no_type_deleted(before, after))
    proved require types_stay

    tx.guard_rule("no two job types have the same name", rules.type_names_differ(before, after))

    own_suggestions = tx.keeps_rule(
      "a member only adds suggestions, in their own name",
      rules.only_own_suggestions(before, after, tx),
    )
    proved require own_suggestions

    own_profile = tx.keeps_rule(
      "only a mentor changes their own profile",
      rules.only_own_profile(before, after, tx),
    )
    proved require own_profile

    known_types = tx.keeps_rule(
      "a career uses only job types from the list",
      rules.careers_use_known_types(before, after),
    )
    proved require known_types

    fair_asking = tx.keeps_rule(
      "a member asks in their own name, of someone else who made the move",
      rules.requests_begin_fairly(before, after, tx),
    )
    proved require fair_asking

    mentor_available = tx.keeps_rule(
      "a mentor isn't asked while on a break or full, or for a place that's held for another",
      rules.only_available_mentors_asked(before, after),
    )
    proved require mentor_available

    fair_changes = tx.keeps_rule(
      "a request only moves forward, and by the right person, who may undo a finish once",
      rules.requests_change_fairly(before, after, tx),
    )
    proved require fair_changes

    last_word = tx.keeps_rule(
      "an undo overrides no later request between the same two people",
      rules.only_latest_resumed(before, after),
    )
    proved require last_word

    true_times = tx.keeps_rule(
      "a request has the times when it was made and last changed",
      rules.requests_have_true_times(before, after, tx),
    )
    proved require true_times

    own_messages = tx.keeps_rule(
      "each person in a request writes their own message, once",
      rules.only_own_messages(before, after, tx),
    )
    proved require own_messages

    fair_joining = tx.keeps_rule(
      "a member waits in their own name, for up to five moves between known jobs",
      rules.waits_begin_fairly(before, after, tx),
    )
    proved require fair_joining

    turns_kept = tx.keeps_rule(
      "a wait keeps its turn until there's a reason for it to end",
      rules.waits_keep_their_turn(before, after, tx),
    )
    proved require turns_kept

    holds_fit = tx.keeps_rule(
      "a mentor's mentees and held places together fit their number",
      rules.holds_within_places(before, after),
    )
    proved require holds_fit

    holds_respected = tx.keeps_rule(
      "no member takes a place that's held for another",
      rules.no_held_place_taken(before, after, tx),
    )
    proved require holds_respected

    tx.guard_rule(
      "the quiet time after an offer's mail is never cut short",
      rules.quiet_times_last(before, after, tx),
    )

    // This needs no guard here, since `open_pair` is a unique index.
    if not tx.skips_proof {
      proved require if rules.one_open_request_each(before) { rules.one_open_request_each(after) }
    }
  }

  // This runs after every change too, and a new release tests it on the rows that it starts with.
  fn invariants(before: State, after: State, edit checks: saved_state.Checks) {
    within_places = checks.keeps_rule(
      "no mentor has more mentees than they stated",
      rules.within_places(before, after),
    )
    proved require within_places

    same_names = checks.keeps_rule(
      "a confirmation is of the name that the account has now",
      rules.confirmations_match_names(before, after),
    )
    proved require same_names

    with_rows = checks.keeps_rule(
      "a request comes with its messages, and with a way to reach each person",
      rules.requests_come_with_rows(before, after),
    )
    proved require with_rows

    rows_stay = checks.keeps_rule(
      "a private row stays under its owner's id",
      rules.private_rows_stay(before, after),
    )
    proved require rows_stay

    // The first of these is only a step toward the second.
    proved require if rules.are_under_owners(before) and checks.have_passed() {
      rules.are_under_owners(after)
    }

    proved require if rules.has_rows_for_requests(before) and checks.have_passed() {
      rules.has_rows_for_requests(after)
    }
  }
}
