// A job as it's drawn, with its type's name. `until` is none if the mentor still has it.
pub data Stop { name: Text, since: Int, until: Int? }

pub fn Stop.years(self) -> Text {
  until = @until else return "{@since}–now"
  if until == @since { "{@since}" } else { "{@since}–{until}" }
}

expect Stop { name: "Nurse", since: 2010, until: 2014 }.years() == "2010–2014"
expect Stop { name: "Nurse", since: 2010, until: 2010 }.years() == "2010"
expect Stop { name: "Nurse", since: 2010, until: none }.years() == "2010–now"
