// The rules about saved data. Each function says whether a change from `before` to `after` keeps
// one of them. state.stet names them, and applies them to every change.
import server/saved_state { Tx }
import ./roles { Role }
import ./state { State }

// ## People

pub fn only_own_name(before: State, after: State, tx: Tx) -> Bool {
  tx.role >= Role.admin.rank()
    or after.names.all_changes(before.names, (id, _, _) => id == tx.user_id)
}

// ## Job types

pub fn types_by_coordinator(before: State, after: State, tx: Tx) -> Bool {
  after.job_types.all_changes(before.job_types, (_, _, _) => tx.role >= Role.coordinator.rank())
}

pub fn no_type_deleted(before: State, after: State) -> Bool {
  after.job_types.all_changes(before.job_types, (_, _, saved) => saved is not none)
}

// ## Mentors

pub fn only_own_profile(before: State, after: State, tx: Tx) -> Bool {
  after.mentors.all_changes(before.mentors, (id, _, _) => id == tx.user_id)
}

pub fn careers_use_known_types(before: State, after: State) -> Bool {
  after.mentors.all_new_values(
    before.mentors,
    mentor => mentor.career,
    career => career.all(job => after.job_types.has(job.type_id)),
  )
}
