// Comparing the names of job types.
import unicode

// Names that a page shows alike have the same key, whatever their case, any extra spaces and any
// invisible characters. It's empty if nothing would show.
pub fn key(name: Str) -> Text {
  var visible = ""
  for char in name.chars {
    is_shown = unicode.is_printable(char) or char.is_space()
    if is_shown and not unicode.is_default_ignorable(char) { visible.push_char(char) }
  }

  unicode.name_key(unicode.words(visible).join(" "))
}

expect key(" Data\u{a0} ANALYST\u{200b}") == "data analyst"
expect key("Cafe\u{301} owner") == key("Café owner") and key("Café owner") != key("Cafe owner")
expect key("C++ developer") != key("C# developer") and key("教师") != key("医生")
expect key("Caregiver") != key("Care giver")
