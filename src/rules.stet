// The rules about saved data. Each is checked after every change, and its `proved require` has
// `stet prove` show that no mutation can break it, including one that's added later.
import server/saved_state { Tx }
import ./roles { Role }
import ./state { State }

pub fn for_people(before: State, after: State, edit tx: Tx) {
  is_own_name = after.names.all_changes(before.names, (id, _, _) => id == tx.user_id)
  kept_names = tx.keeps_rule(
    "only an admin can set someone else's name",
    is_own_name or tx.role >= Role.admin.rank(),
  )
  proved require kept_names
}

pub fn for_job_types(before: State, after: State, edit tx: Tx) {
  is_coordinator = tx.role >= Role.coordinator.rank()
  by_coordinator = after.job_types.all_changes(before.job_types, (_, _, _) => is_coordinator)
  kept_list = tx.keeps_rule("only a coordinator changes the job types", by_coordinator)
  proved require kept_list

  none_deleted = after.job_types.all_changes(before.job_types, (_, _, saved) => saved is not none)
  kept_types = tx.keeps_rule("a job type is never deleted", none_deleted)
  proved require kept_types
}
