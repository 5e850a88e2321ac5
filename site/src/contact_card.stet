// Someone's contact details, as the other person in a conversation gets them.
import icons { Icon }
import ../../src/contacts { ContactDetails }

pub view ContactCard(details: ContactDetails) {
  <address>
    <p><Icon name={icons.mail}/><a href="mailto:{details.email}">{details.email}</a></p>
    if not details.phone.is_blank() { <p><Icon name={icons.phone}/>{details.phone}</p> }
    if not details.note.is_blank() { <p><Icon name={icons.info}/>{details.note}</p> }
  </address>
}

// The user's own. A dialog fetches them as it opens, so they're never part of a compressed search.
pub view OwnContactCard() {
  live own = Server.contacts.to_share()

  if @own is some(details) {
    <ContactCard details={details}/>
  } else {
    <p class="muted">"Looking up your contact details…"</p>
  }
}
