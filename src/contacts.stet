// A person's own contact details. access.stet says when anyone else may see them.
import calls { Edit }
import email { Email }
import server/backend { Tx, User }
import server/private_rows { Private }
import ./access
import ./state { Contact, ContactLine, State }

pub data ContactDetails { email: ContactLine = "", phone: ContactLine = "", note: ContactLine = "" }

pub fn details_of(contact: Contact) -> ContactDetails {
  ContactDetails { email: contact.email, phone: contact.phone, note: contact.note }
}

export query mine(user: User, db: State) -> ContactDetails {
  details_of(access.own_contact(db, user) else return ContactDetails {})
}

export mutation save(
  user: User,
  edit db: State,
  edit tx: Tx,
  change: Edit<ContactDetails>,
) -> ContactDetails {
  contact = checked(change.over(mine(user, db)), sign_in_address(tx))
  db.contacts.put(tx.user_id, Private(tx.user_id, contact))
  details_of(contact)
}

fn checked(typed: ContactDetails, own_address: ContactLine) -> Contact {
  // Whatever address someone signs in with, they don't need another to save their details.
  claim if typed.email.is_blank() or typed.email == own_address {
    succeeds and result.email == own_address
  }

  // Nothing that they typed is replaced, so a work address isn't shared in place of a private one.
  claim if succeeds {
    (result.phone, result.note) == (typed.phone, typed.note)
      and (typed.email.is_blank() or result.email == typed.email)
  }

  address = if typed.email.is_blank() { own_address } else { typed.email }
  if address != own_address and Email.read(address) is none {
    fail calls.invalid("That isn't an email address.")
  }

  Contact { email: address, phone: typed.phone, note: typed.note }
}

// Makes sure that the caller can be reached, before they become one side of a conversation.
pub fn fill_in_if_missing(edit db: State, tx: Tx) {
  if db.contacts.has(tx.user_id) { return }
  db.contacts.insert(tx.user_id, Private(tx.user_id, Contact { email: sign_in_address(tx) }))
}

fn sign_in_address(tx: Tx) -> ContactLine {
  member = tx.members.get(tx.user_id) else panic("whoever is signed in has an account")
  ContactLine.of(member.name) else panic("no email address is that long")
}
