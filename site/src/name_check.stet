// Says whether someone's name is confirmed. It says so either way, and apart from the name, since
// anyone can put a tick in their own.
import icons { Icon }

// For the small print on a card.
pub view NameNote(is_confirmed: Bool) {
  <span class="name-note">
    if is_confirmed {
      <Icon name={icons.badge_check}/>"Name confirmed"
    } else {
      "Name not confirmed"
    }
  </span>
}

// For a dialog in which someone decides whether to trust that person.
pub view NameNotice(is_confirmed: Bool) {
  <p class="alert" class.warning={not is_confirmed} role="status">
    if is_confirmed {
      "Their name is confirmed by an admin."
    } else {
      "Their name isn't confirmed. Anyone can choose any name, so they may not be who you think."
    }
  </p>
}
