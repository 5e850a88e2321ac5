// The options for a field in which someone picks a job type.
import text_search
import unicode
import widgets/combobox { Option }
import ../../src/job_types { ListedType }

// The type with just that name comes first. Typing a field's name, such as "health", finds its
// types too, after those whose own name fits.
pub fn matching(types: [ListedType], typed: Str) -> List<Option> {
  wanted = single_spaced(typed)
  types
    .filter(it => has_words(it.name, wanted) or has_words(it.field, wanted))
    .sorted_by(
      it => (
        not text_search.equals_no_case(single_spaced(it.name), wanted),
        not has_words(it.name, wanted),
        text_search.fold(it.name),
      )
    )
    .map(it => Option { value: it.id, label: it.name })
}

fn has_words(label: Str, wanted: Str) -> Bool { text_search.contains(single_spaced(label), wanted) }

fn single_spaced(text: Str) -> Text { unicode.words(text).join(" ") }

pub fn with_id(types: [ListedType], id: Str) -> Option? {
  found = try types.first_where(it => it.id == id)
  Option { value: found.id, label: found.name }
}
