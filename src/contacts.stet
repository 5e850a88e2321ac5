// A person's own contact details. access.stet says when anyone else may see them.
import calls { Edit }
import email { Email }
import server/backend { Tx, User }
import server/members { Members }
import server/private_rows { Private }
import ./access
import ./state { Contact, ContactLine, database, State }

pub data ContactDetails { email: ContactLine = "", phone: ContactLine = "", note: ContactLine = "" }

pub fn details_of(contact: Contact) -> ContactDetails {
  ContactDetails { email: contact.email, phone: contact.phone, note: contact.note }
}

export query mine(user: User, db: State) -> ContactDetails {
  details_of(access.own_contact(db, user) else return ContactDetails {})
}

// What a mentor or a mentee would get. A query that took `db` couldn't look up the caller's
// account.
export query to_share(user: User) -> ContactDetails {
  as_shared(user, database.state(), sign_in_address(database.members(), user.id))
}

pub fn as_shared(user: User, db: State, own_address: ContactLine) -> ContactDetails {
  claim if db.contacts.row(user.id)?.owner == user.id { is_saved(db, user.id, result) }
  claim if db.contacts.row(user.id) is none { result == ContactDetails { email: own_address } }

  details_of(access.own_contact(db, user) else Contact { email: own_address })
}

export mutation save(
  user: User,
  edit db: State,
  edit tx: Tx,
  change: Edit<ContactDetails>,
) -> ContactDetails {
  // What's saved, and what the form is given back, are just what was entered, but for a blank
  // email.
  claim if succeeds { is_saved(db, tx.user_id, result) }
  claim every opened: ContactDetails {
    every entered: ContactDetails {
      if succeeds and identical(change, Edit.of(opened, entered)) {
        (result.phone, result.note) == (entered.phone, entered.note)
          and (entered.email.is_blank() or result.email == entered.email)
      }
    }
  }

  contact = checked(change.over(mine(user, db)), sign_in_address(tx.members, tx.user_id))
  db.contacts.put(tx.user_id, Private(tx.user_id, contact))
  details_of(contact)
}

spec fn is_saved(db: State, user_id: Str, details: ContactDetails) -> Bool {
  ContactDetails { email, phone, note } = details
  db.contacts.row(user_id) == Private(user_id, Contact { email, phone, note })
}

fn checked(typed: ContactDetails, own_address: ContactLine) -> Contact {
  // Whatever address someone signs in with, they don't need another to save their details.
  claim if typed.email.is_blank() or typed.email == own_address {
    succeeds and result.email == own_address
  }

  // Nothing that they typed is replaced, so a work address isn't shared in place of a private one.
  claim if succeeds {
    (result.phone, result.note) == (typed.phone, typed.note)
      and (typed.email.is_blank() or result.email == typed.email)
  }

  address = if typed.email.is_blank() { own_address } else { typed.email }
  if address != own_address and Email.read(address) is none {
    fail calls.invalid("That isn't an email address.")
  }

  Contact { email: address, phone: typed.phone, note: typed.note }
}

// Makes sure that the caller can be reached, before they become one side of a conversation.
pub fn fill_in_if_missing(edit db: State, tx: Tx) {
  if db.contacts.has(tx.user_id) { return }
  contact = Contact { email: sign_in_address(tx.members, tx.user_id) }
  db.contacts.insert(tx.user_id, Private(tx.user_id, contact))
}

fn sign_in_address(accounts: Members, user_id: Str) -> ContactLine {
  member = accounts.get(user_id) else panic("whoever is signed in has an account")
  ContactLine.of(member.name) else panic("no email address is that long")
}
