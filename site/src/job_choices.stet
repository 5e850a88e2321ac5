// The options for a field in which someone picks a job type.
import text_search
import widgets/combobox { Option }
import ../../src/job_types { ListedType }

// Typing a field's name, such as "health", finds its types too, after those whose own name fits.
pub fn matching(types: [ListedType], typed: Str) -> List<Option> {
  types
    .filter(it => text_search.contains(it.name, typed) or text_search.contains(it.field, typed))
    .sorted_by(it => (not text_search.contains(it.name, typed), text_search.fold(it.name)))
    .map(it => Option { value: it.id, label: it.name })
}

pub fn with_id(types: [ListedType], id: Str) -> Option? {
  found = try types.first_where(it => it.id == id)
  Option { value: found.id, label: found.name }
}
