// Says whether someone's name is confirmed. It says so either way, and apart from the name, since
// anyone can put a tick in their own.
import icons { Icon }

// For the small print on a card.
pub view NameNote(is_confirmed: Bool) {
  <span class="name-note">
    if is_confirmed {
      <Icon name={icons.badge_check}/>"Name confirmed"
    } else {
      "Name not confirmed"
    }
  </span>
}
