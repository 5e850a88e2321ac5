// The rules about saved data. Each function says whether a change from `before` to `after` keeps
// one of them. state_rules.stet names them, and applies them to every change.
import server/private_rows { Private }
import server/saved_state { Tx }
import ./labels
import ./moves
import ./roles { Role }
import ./state { Mentor, Messages, Request, State, Wait }

// ## People

pub fn only_own_name(before: State, after: State, tx: Tx) -> Bool {
  tx.role >= Role.admin.rank()
    or after.names.all_changes(before.names, (id, _, _) => id == tx.user_id)
}

// Anyone else can only end a confirmation, by changing that name.
pub fn names_confirmed_by_admin(before: State, after: State, tx: Tx) -> Bool {
  tx.role >= Role.admin.rank()
    or after.confirmed_names.all_changes(before.confirmed_names, (id, _, saved) => {
      saved is none and after.names.get(id) != before.names.get(id)
    })
}

// No confirmation outlasts a change of name, so changing the name back can't restore one.
pub fn confirmations_match_names(before: State, after: State) -> Bool {
  after.confirmed_names.all_changes(before.confirmed_names, (id, _, _) => is_up_to_date(after, id))
    and after.names.all_changes(before.names, (id, earlier, _) => {
      earlier is none or is_up_to_date(after, id)
    })
}

fn is_up_to_date(db: State, id: Str) -> Bool {
  confirmed = db.confirmed_names.get(id) else return true
  db.names.get(id) == confirmed
}

pub fn only_own_contact(before: State, after: State, tx: Tx) -> Bool {
  after.contacts.all_changes(before.contacts, (id, _, _) => id == tx.user_id)
}

pub fn is_disabled(tx: Tx, user_id: Str) -> Bool { tx.members.get(user_id)?.disabled == true }

// ## Job types

pub fn types_by_coordinator(before: State, after: State, tx: Tx) -> Bool {
  after.job_types.all_changes(before.job_types, (_, _, _) => tx.role >= Role.coordinator.rank())
}

pub fn no_type_deleted(before: State, after: State) -> Bool {
  after.job_types.all_changes(before.job_types, (_, _, saved) => saved is not none)
}

pub fn type_names_differ(before: State, after: State) -> Bool {
  after.job_types.all_new_values(
    before.job_types,
    job_type => job_type.name,
    name => after.job_types.count_by(it => it.name, labels.key(name)) == 1,
  )
}

pub fn only_own_suggestions(before: State, after: State, tx: Tx) -> Bool {
  tx.role >= Role.coordinator.rank()
    or after.suggestions.all_changes(before.suggestions, (_, earlier, saved) => {
      earlier is none and saved?.member_id == tx.user_id
    })
}

// ## Mentors

// All that an admin can do to someone else's is hide it, and only if that account is disabled.
pub fn only_own_profile(before: State, after: State, tx: Tx) -> Bool {
  after.mentors.all_changes(before.mentors, (id, earlier, saved) => {
    if id == tx.user_id { return true }
    was = earlier else return false
    tx.role >= Role.admin.rank()
      and is_disabled(tx, id)
      and saved == Mentor { ..was, is_listed: false }
  })
}

pub fn careers_use_known_types(before: State, after: State) -> Bool {
  after.mentors.all_new_values(
    before.mentors,
    mentor => mentor.career,
    career => career.all(job => after.job_types.has(job.type_id)),
  )
}

// ## Requests

pub fn requests_begin_fairly(before: State, after: State, tx: Tx) -> Bool {
  after.requests.all_changes(before.requests, (_, earlier, saved) => {
    if earlier is not none { return true }
    request = saved else return true
    mentor = after.mentors.get(request.mentor_id) else return false
    request.member_id == tx.user_id
      and request.mentor_id != tx.user_id
      and request.status is :waiting
      and request.finished_by is none
      and not (request.member_has_undone or request.mentor_has_undone)
      and request.from != request.to
      and moves.best_move(mentor.career, request.from, request.to) is not none
  })
}

pub fn only_available_mentors_asked(before: State, after: State) -> Bool {
  after.requests.all_changes(before.requests, (_, earlier, saved) => {
    if earlier is not none { return true }
    request = saved else return true
    mentor = after.mentors.get(request.mentor_id) else return false
    (mentees, held) = (after.mentee_count(request.mentor_id), after.held_count(request.mentor_id))
    is_theirs = after.is_held_for(request.member_id, request.mentor_id)
    mentor.is_listed and mentees < mentor.places and (is_theirs or mentees + held < mentor.places)
  })
}

// The limit on requests in a day, the wait after a decline and the time to undo a finish are all
// counted from these times.
pub fn requests_have_true_times(before: State, after: State, tx: Tx) -> Bool {
  after.requests.all_changes(before.requests, (_, earlier, saved) => {
    request = saved else return true
    request.changed_at == tx.now and (earlier is not none or request.asked_at == tx.now)
  })
}

pub fn requests_change_fairly(before: State, after: State, tx: Tx) -> Bool {
  after.requests.all_changes(before.requests, (_, earlier, saved) => {
    was = earlier else return true
    request = saved else return false
    (status, changed_at) = (request.status, request.changed_at)
    finished_by: Text? = if status is :finished { tx.user_id } else { was.finished_by }
    (is_member, is_mentor) = (tx.user_id == was.member_id, tx.user_id == was.mentor_id)
    expected = Request {
      ..was,
      status,
      changed_at,
      finished_by,
      member_has_undone: was.member_has_undone or (was.status is :finished and is_member),
      mentor_has_undone: was.mentor_has_undone or (was.status is :finished and is_mentor),
    }

    if request != expected { return false }
    match (was.status, status) {
      (:waiting, :accepted) | (:waiting, :declined) => is_mentor
      (:waiting, :withdrawn) => is_member
      (:accepted, :finished) => is_member or is_mentor
      (:finished, :accepted) => was.finished_by == tx.user_id
        and ((is_member and not was.member_has_undone) or (is_mentor and not was.mentor_has_undone))
        and tx.now < was.changed_at + 24h
        and not is_disabled(tx, was.member_id)
        and not is_disabled(tx, was.mentor_id)
      (:waiting, :canceled) | (:accepted, :canceled) => tx.role >= Role.admin.rank()
        and (is_disabled(tx, was.member_id) or is_disabled(tx, was.mentor_id))
      else => false
    }
  })
}

// Of a member's requests to one mentor, only the last to be made and to change can be reopened. So
// whatever the mentor has said since, such as a decline, stands.
pub fn only_latest_resumed(before: State, after: State) -> Bool {
  after.requests.all_changes(before.requests, (id, earlier, saved) => {
    was = earlier else return true
    if was.is_open() or saved?.status != :accepted { return true }
    between = before.requests.all_with_key(it => it.pair, (was.member_id, was.mentor_id)).to_list()
    between.all(((other_id, other)) => other_id <= id and other.changed_at <= was.changed_at)
  })
}

pub spec fn one_open_request_each(db: State) -> Bool {
  every first_id: Text {
    every second_id: Text {
      if db.requests.row(first_id) is some(first)
          and db.requests.row(second_id) is some(second)
          and first.status is :waiting | :accepted
          and second.status is :waiting | :accepted
          and first.member_id == second.member_id
          and first.mentor_id == second.mentor_id {
        first_id == second_id
      }
    }
  }
}

pub proof fn new_state_has_one_open_request_each() { claim one_open_request_each(State()) }

// This could be broken by changing a mentor's places, by removing a mentor, or by accepting or
// resuming a request.
pub fn within_places(before: State, after: State) -> Bool {
  places_are_enough = after.mentors.all_changes(before.mentors, (id, earlier, saved) => {
    earlier?.places == saved?.places or has_room_for_mentees(after, id)
  })

  mentees_fit = after.requests.all_changes(before.requests, (_, _, saved) => {
    request = saved else return true
    request.status is not :accepted or has_room_for_mentees(after, request.mentor_id)
  })

  places_are_enough and mentees_fit
}

fn has_room_for_mentees(db: State, mentor_id: Str) -> Bool {
  places: Int = if db.mentors.get(mentor_id) is some(mentor) { mentor.places } else { 0 }
  db.requests.count_by(it => it.accepted_by, mentor_id) <= places
}

// ## Waiting lists

pub fn waits_begin_fairly(before: State, after: State, tx: Tx) -> Bool {
  after.waits.all_changes(before.waits, (_, earlier, saved) => {
    if earlier is not none { return true }
    wait = saved else return true
    wait.member_id == tx.user_id
      and wait.from != wait.to
      and after.job_types.has(wait.from)
      and after.job_types.has(wait.to)
      and after.waits.count_by(it => it.member, wait.member_id) <= 5
  })
}

// A wait's key is its turn, so nobody can move one without ending it.
pub fn waits_keep_their_turn(before: State, after: State, tx: Tx) -> Bool {
  after.waits.all_changes(before.waits, (_, earlier, saved) => {
    was = earlier else return true
    wait = saved else return may_end(was, before, after, tx)
    (wait.member_id, wait.from, wait.to) == (was.member_id, was.from, was.to)
  })
}

fn may_end(wait: Wait, before: State, after: State, tx: Tx) -> Bool {
  wait.member_id == tx.user_id
    or (wait.hold is some(hold) and hold.request_id is none and tx.now >= hold.until)
    or (tx.role >= Role.admin.rank() and is_disabled(tx, wait.member_id))
    or was_just_accepted(wait, before, after, tx)
}

// A mentoring that's resumed doesn't count.
fn was_just_accepted(wait: Wait, before: State, after: State, tx: Tx) -> Bool {
  asked = after.requests.all_with_key(it => it.pair, (wait.member_id, tx.user_id)).to_list()
  asked.any(((id, request)) => {
    before.requests.get(id)?.status == :waiting
      and request.status is :accepted
      and request.changed_at == tx.now
      and (request.from, request.to) == (wait.from, wait.to)
  })
}

// This could be broken in the same ways as `within_places`, or by holding a place.
pub fn holds_within_places(before: State, after: State) -> Bool {
  places_are_enough = after.mentors.all_changes(before.mentors, (id, earlier, saved) => {
    earlier?.places == saved?.places or has_room_for_holds(after, id)
  })

  mentees_leave_room = after.requests.all_changes(before.requests, (_, _, saved) => {
    request = saved else return true
    request.status is not :accepted or has_room_for_holds(after, request.mentor_id)
  })

  new_holds_fit = after.waits.all_changes(before.waits, (_, _, saved) => {
    hold = saved?.hold else return true
    has_room_for_holds(after, hold.mentor_id)
  })

  places_are_enough and mentees_leave_room and new_holds_fit
}

fn has_room_for_holds(db: State, mentor_id: Str) -> Bool {
  db.held_count(mentor_id) == 0 or db.free_places(mentor_id) >= 0
}

// Unless it's the mentor's own doing, a new mentee costs nobody else their hold. A proof has to
// allow for holds that already didn't fit.
pub fn no_held_place_taken(before: State, after: State, tx: Tx) -> Bool {
  after.requests.all_changes(before.requests, (_, _, saved) => {
    request = saved else return true
    if request.status is not :accepted or tx.user_id == request.mentor_id { return true }
    if before.free_places(request.mentor_id) < 0 { return true }
    held = before.waits.all_with_key(it => it.held_by, request.mentor_id).to_list()
    held.all(((id, wait)) => {
      wait.member_id == request.member_id
        or not has_hold_in_force(before, wait, tx.now)
        or after.waits.get(id)?.hold == wait.hold
    })
  })
}

// Whether this wait has a hold, and nothing has happened that ends one. This checks
// `offers.still_stands`, so keep the two apart.
pub fn has_hold_in_force(db: State, wait: Wait, now: Moment) -> Bool {
  hold = wait.hold else return false
  mentor = db.mentors.get(hold.mentor_id) else return false
  if hold.request_id is some(id) and db.requests.get(id)?.status != :waiting { return false }
  now < hold.until
    and mentor.is_listed
    and moves.best_move(mentor.career, wait.from, wait.to) is not none
}

pub fn quiet_times_last(before: State, after: State, tx: Tx) -> Bool {
  after.offer_mails.all_changes(before.offer_mails, (_, earlier, saved) => {
    was = earlier else return true
    tx.now >= was.quiet_until or (saved is some(mail) and mail.quiet_until >= was.quiet_until)
  })
}

// ## Messages

// The question is saved with the request, and the reply with its answer. A request is made once and
// answered once, so neither message can be changed afterward, even by whoever wrote it.
pub fn only_own_messages(before: State, after: State, tx: Tx) -> Bool {
  after.messages.all_changes(before.messages, (id, earlier, saved) => {
    request = after.requests.get(id) else return false
    written = opened(id, saved) else return false
    was = before.requests.get(id)
      else return earlier is none and tx.user_id == request.member_id and written.reply == ""
    tx.user_id == request.mentor_id
      and was.status is :waiting
      and request.status is :accepted | :declined
      and opened(id, earlier)?.question == written.question
  })
}

// main.stet lets only `State.rules` reach this.
fn opened(request_id: Str, stored: Private<Messages>?) -> Messages? {
  try (try stored).read(private_rows.read_as(request_id))
}

// ## Rows that go together

// Otherwise a list of conversations would panic, or an accepted member would have nobody to reach.
pub spec fn has_rows_for_requests(db: State) -> Bool {
  are_under_owners(db) and every id: Text {
    if db.requests.row(id) is some(request) {
      db.messages.row(id) is not none
        and db.contacts.row(request.member_id) is not none
        and (request.status is not :accepted or db.contacts.row(request.mentor_id) is not none)
    }
  }
}

pub spec fn are_under_owners(db: State) -> Bool {
  every id: Text {
    (db.contacts.row(id)?.owner else id) == id and (db.messages.row(id)?.owner else id) == id
  }
}

pub proof fn new_state_has_rows_for_requests() { claim has_rows_for_requests(State()) }

// Together, this and the next rule keep `has_rows_for_requests` true. They're inline so that the
// proof can follow them at a start, too.
pub inline fn requests_come_with_rows(before: State, after: State) -> Bool {
  after.requests.all_changes(before.requests, (id, earlier, saved) => {
    request = saved else return true
    if request.status is :accepted and not after.contacts.has(request.mentor_id) { return false }
    earlier?.member_id == request.member_id
      or (after.messages.has(id) and after.contacts.has(request.member_id))
  })
}

pub inline fn private_rows_stay(before: State, after: State) -> Bool {
  after.contacts.all_changes(before.contacts, (id, _, saved) => saved?.owner == id)
    and after.messages.all_changes(before.messages, (id, _, saved) => saved?.owner == id)
}
