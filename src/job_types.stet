// The list of job types that careers are made of. Everyone reads it, and coordinators keep it.
import calls { Edit }
import fields
import unicode
import server/backend { Staff, Tx, User }
import ./access
import ./common_jobs
import ./labels
import ./state { JobType, State }

pub type Label = state.Label

pub data Naming { name: Label, field: Label }
pub data ListedType { key id: Text, name: Label, field: Label, is_retired: Bool, mentor_count: Int }

pub ListedType is fields.Fields

pub fn name_of(db: State, id: Str) -> Text {
  db.job_types.get(id)?.name else panic("a job type is never deleted")
}

pub data NamedMove { from_id: Text, from: Text, to_id: Text, to: Text }

pub fn named_move(db: State, from_id: Str, to_id: Str) -> NamedMove {
  NamedMove { from_id, from: name_of(db, from_id), to_id, to: name_of(db, to_id) }
}

// The types are in order of their field, and then their name.
export query list(user: User, db: State) -> List<ListedType> {
  listed = access.job_types(db, user).map(((id, saved)) => ListedType {
    id,
    name: saved.name,
    field: saved.field,
    is_retired: saved.is_retired,
    mentor_count: db.mentors.count_by(it => it.job_type, id),
  })

  listed.sorted_by(it => (labels.key(it.field), labels.key(it.name)))
}

export mutation add(_: Staff, edit db: State, edit tx: Tx, naming: Naming) -> Text {
  id = tx.new_id()
  Naming { name, field } = checked(db, id, naming)
  save(edit db, id, JobType { name, field })
  id
}

// Adds each of the common types that isn't on the list yet.
export mutation add_common(_: Staff, edit db: State, edit tx: Tx) {
  for (field, names) in common_jobs.by_field {
    for name in names {
      if named(db, name).is_empty() { save(edit db, tx.new_id(), JobType { name, field }) }
    }
  }
}

export mutation rename(staff: Staff, edit db: State, id: Text, change: Edit<Naming>) -> Naming {
  saved = access.job_type_to_change(db, staff, id)
  naming = checked(db, id, change.over(Naming { name: saved.name, field: saved.field }))
  save(edit db, id, JobType { ..saved, name: naming.name, field: naming.field })
  naming
}

// A type is retired and not deleted, since careers and requests may refer to it.
export mutation set_retired(staff: Staff, edit db: State, id: Text, is_retired: Bool) {
  saved = access.job_type_to_change(db, staff, id)
  save(edit db, id, JobType { ..saved, is_retired })
}

// A suggestion is settled once the list has that name.
fn save(edit db: State, id: Str, job_type: JobType) {
  db.job_types.put(id, job_type)
  for key in suggested_as(db, job_type.name) { db.suggestions.remove(key) }
}

// Returns the keys of the suggestions that have this name, however they spell it.
pub fn suggested_as(db: State, name: Str) -> List<Text> {
  db.suggestions.all_with_key(it => it.name, labels.key(name)).keys()
}

// Only data from an earlier release can have more than one.
pub fn named(db: State, name: Str) -> List<(Text, JobType)> {
  db.job_types.all_with_key(it => it.name, labels.key(name)).to_list()
}

// Trims the names for the type `id`, and refuses if another type has that name.
fn checked(db: State, id: Str, naming: Naming) -> Naming {
  name = trimmed(naming.name, "name")
  if named(db, name).first_where(((other_id, _)) => other_id != id) is some((_, other)) {
    fail calls.invalid("“{other.name}” is already on the list.", field: "name")
  }

  Naming { name, field: trimmed(naming.field, "field") }
}

pub fn trimmed(label: Label, form_field: Str) -> Label {
  if Label.of(unicode.trim(label)) is some(name) and labels.key(name) != "" { return name }
  fail calls.invalid("Enter a name.", field: form_field)
}
