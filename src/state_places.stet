// Counting a mentor's places. Each count comes from an index, and claims to equal a spec function
// that looks at every row.
part of state

// ## Mentees

pub fn State.mentee_count(self, mentor_id: Str) -> Int {
  // The index counts each request that this mentor has accepted, and no other. A store stops
  // counting at 2^50.
  claim result == min(@mentees_of(mentor_id), 1 << 50)

  @requests.count_by(it => it.accepted_by, mentor_id)
}

pub spec fn State.mentees_of(self, mentor_id: Str) -> Int {
  @requests.contents()
    .filter((_, request) => request.mentor_id == mentor_id and request.status is :accepted)
    .size()
}

// ## Holds

pub fn State.held_count(self, mentor_id: Str) -> Int {
  claim result == min(@holds_with(mentor_id), 1 << 50)

  @waits.count_by(it => it.held_by, mentor_id)
}

pub spec fn State.holds_with(self, mentor_id: Str) -> Int {
  @waits.contents().filter((_, wait) => wait.hold?.mentor_id == mentor_id).size()
}

pub fn State.is_held_for(self, member_id: Str, mentor_id: Str) -> Bool {
  claim result == @has_hold(member_id, mentor_id)

  @waits.count_by(it => it.held_pair, (member_id, mentor_id)) > 0
}

pub spec fn State.has_hold(self, member_id: Str, mentor_id: Str) -> Bool {
  any id: Text {
    @waits.row(id) is some(wait)
      and wait.member_id == member_id
      and wait.hold?.mentor_id == mentor_id
  }
}

// The server saves every wait with this. It's a plain `put`, with what a proof needs to know about
// the counts.
pub fn State.put_wait(edit self, id: Str, take wait: Wait) {
  claim @waits.differs_only_at(old @waits, id) and @waits.row(id) == wait
  claim every mentor_id: Text { moves_by_one_wait(old self, self, id, mentor_id) }

  @waits.put(id, wait)
  prove every mentor_id: Text { moves_by_one_wait(old self, self, id, mentor_id) } by {
    holds_follow_edit(old self, self, id, mentor_id)
  }
}

// ## What's left

pub fn State.free_places(self, mentor_id: Str) -> Int {
  claim result == @room(mentor_id)

  places: Int = @mentors.read(mentor_id, mentor => Int(mentor.places)) else 0
  places - @mentee_count(mentor_id) - @held_count(mentor_id)
}

// The places that are neither taken nor held.
pub spec fn State.room(self, mentor_id: Str) -> Int {
  (@mentors.row(mentor_id)?.places else 0)
    - min(@mentees_of(mentor_id), 1 << 50)
    - min(@holds_with(mentor_id), 1 << 50)
}

// A place that's held for a member is free to them.
pub fn State.places_open_to(self, member_id: Str, mentor_id: Str) -> Int {
  claim result == @room(mentor_id) + if @has_hold(member_id, mentor_id) { 1 } else { 0 }

  @free_places(mentor_id) + if @is_held_for(member_id, mentor_id) { 1 } else { 0 }
}

// ## Lemmas about the counts

pub proof fn only_accepting_adds_mentees(before: State, after: State, id: Str, mentor_id: Str) {
  require after.requests.differs_only_at(before.requests, id)
  require before.requests.row(id) is none and after.requests.row(id)?.status == :waiting
  claim after.mentees_of(mentor_id) == before.mentees_of(mentor_id)

  earlier = before.requests.contents()
    .filter((_, request) => request.mentor_id == mentor_id and request.status is :accepted)
  later = after.requests.contents()
    .filter((_, request) => request.mentor_id == mentor_id and request.status is :accepted)
  prove every key: Text { earlier.has(key) == later.has(key) }
}

pub proof fn one_request_adds_one_mentee(before: State, after: State, id: Str, mentor_id: Str) {
  require after.requests.differs_only_at(before.requests, id)
  claim after.mentees_of(mentor_id) <= before.mentees_of(mentor_id) + 1

  earlier = before.requests.contents()
    .filter((_, request) => request.mentor_id == mentor_id and request.status is :accepted)
  later = after.requests.contents()
    .filter((_, request) => request.mentor_id == mentor_id and request.status is :accepted)
  prove every key: Text { earlier.without(id).get(key) == later.without(id).get(key) }
  prove earlier.without(id).size() == later.without(id).size()
}

pub proof fn counted_hold_exists(db: State, mentor_id: Str) {
  claim db.holds_with(mentor_id) == 0
    or any id: Text { db.waits.row(id)?.hold?.mentor_id == mentor_id }
}

spec fn moves_by_one_wait(before: State, after: State, id: Str, mentor_id: Str) -> Bool {
  after.holds_with(mentor_id) - holds_in(after.waits.row(id), mentor_id)
    == before.holds_with(mentor_id) - holds_in(before.waits.row(id), mentor_id)
}

proof fn holds_follow_edit(before: State, after: State, id: Str, mentor_id: Str) {
  require after.waits.differs_only_at(before.waits, id)
  claim moves_by_one_wait(before, after, id, mentor_id)

  earlier = before.waits.contents().filter((_, wait) => wait.hold?.mentor_id == mentor_id)
  later = after.waits.contents().filter((_, wait) => wait.hold?.mentor_id == mentor_id)
  prove earlier.size() == earlier.without(id).size() + holds_in(before.waits.row(id), mentor_id)
  prove later.size() == later.without(id).size() + holds_in(after.waits.row(id), mentor_id)
  prove every key: Text { earlier.without(id).get(key) == later.without(id).get(key) }
  prove earlier.without(id).size() == later.without(id).size()
}

spec fn holds_in(wait: Wait?, mentor_id: Str) -> Int {
  if wait?.hold?.mentor_id == mentor_id { 1 } else { 0 }
}
