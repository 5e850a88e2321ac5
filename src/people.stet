// What admins do to other people's accounts. They can demote or disable each other, but nobody can
// change their own, so an admin is always left. Coordinators have no part in this, since the list
// of accounts would show them every mentor's email address.
//
// Nothing here sets a password or an address, since whoever can do that can sign in as anyone, and
// read what's private to them. People choose their own passwords, by a link that's mailed to them.
import calls { Seen }
import fields
import server/backend { After, Staff, Tx }
import server/members
import server/password_reset
import ./account { UserName }
import ./account_mail
import ./roles { Role }
import ./rules
import ./state { database, Request, State }
import ./wait_changes

// If the role went to whoever joined first, a stranger could take over a new server. If no admin
// can sign in, a new ADMIN_EMAIL adds another, who can then disable the old ones.
pub fn add_first_admin() {
  members.add_admin_from_env_with(
    "ADMIN_EMAIL",
    "ADMIN_PASSWORD",
    database,
    Role.admin.rank(),
    (draft, admin) => { draft.state.names.insert(admin.id, "Admin") },
  )
}

pub data Person {
  key id: Text,
  name: Text,
  is_name_confirmed: Bool,
  email: Text,
  role: Role,
  is_invited: Bool,
  is_disabled: Bool,
  may_change: Bool,
}

pub Person is fields.Fields

export query list(staff: Staff) -> List<Person> {
  claim if succeeds { staff.role >= Role.admin.rank() }

  roles.check_is_admin(staff.role)
  accounts = database.members().list().items
  db = database.state()  // It's read once, so that a name and its confirmation go together.
  accounts.map(member => Person {
    id: member.id,
    name: db.names.get(member.id) else "",  // They may have just been removed.
    is_name_confirmed: db.is_name_confirmed(member.id),
    email: member.name,
    role: roles.with_rank(member.role),
    is_invited: member.invited,
    is_disabled: member.disabled,
    may_change: member.id != staff.id,
  })
}

// Adds a member, and mails them a link. Until they've used it, inviting them again sends a new one.
// Checking the mail settings needs a port, which a transaction can't use. So this returns `After`,
// and Invitation's `save` is the transaction.
export mutation invite(
  staff: Staff,
  name: UserName,
  email: Text,
  role: Role,
) -> After<Invitation, ()> {
  roles.check_is_admin(staff.role)
  account_mail.check_can_send()
  account_mail.check_address(email)
  After(Invitation { name, email, role })
}

data Invitation { name: UserName, email: Text, role: Role }

Invitation is backend.Change {
  fn save(self, staff: Staff, edit db: State, edit tx: Tx) {
    // It confirms no name but the one that was given.
    claim every id: Text {
      db.confirmed_names.row(id) == (old db.confirmed_names).row(id)
        or db.confirmed_names.row(id) == @name
    }

    roles.check_is_admin(tx.role)
    member = password_reset.invite(edit tx, @email, members.as_staff(staff), database)
    members.set_role(edit tx, member.id, @role.rank(), members.as_staff(staff), database)
    db.names.put(member.id, @name)
    db.confirm_name(member.id, @name)
  }
}

// Removes someone who hasn't accepted, which ends their link and frees their address.
export mutation withdraw(staff: Staff, edit db: State, edit tx: Tx, id: Text) {
  roles.check_is_admin(tx.role)
  members.withdraw_invitation(edit tx, id, members.as_staff(staff), database)
  db.names.remove(id)
  db.unconfirm_name(id)
}

pub data ShownName { id: Text, name: Text }

// Unlike a role, an admin's own name is theirs to confirm.
export mutation confirm_name(_: Staff, edit db: State, edit tx: Tx, seen: Seen<ShownName>) {
  // An admin confirms just the name that they were shown, and only while that account has it.
  claim succeeds
    == (tx.role >= Role.admin.rank() and (old db.names).row(seen.value.id) == seen.value.name)
  claim if succeeds { db.confirmed_names.row(seen.value.id) == seen.value.name }
  claim db.confirmed_names.differs_only_at(old db.confirmed_names, seen.value.id)

  roles.check_is_admin(tx.role)
  id = seen.value.id
  name = db.names.get(id) else fail calls.not_found("There's no such account.")
  seen.check_unchanged(
    ShownName { id, name },
    message: "That name has just been changed, so it wasn't confirmed.",
  )
  db.confirm_name(id, name)
}

export mutation unconfirm_name(_: Staff, edit db: State, edit tx: Tx, id: Text) {
  claim succeeds == (tx.role >= Role.admin.rank())
  claim if succeeds { db.confirmed_names.row(id) is none }

  roles.check_is_admin(tx.role)
  db.unconfirm_name(id)
}

export mutation set_role(staff: Staff, edit _db: State, edit tx: Tx, id: Text, role: Role) {
  roles.check_is_admin(tx.role)
  members.set_role(edit tx, id, role.rank(), members.as_staff(staff), database)
}

// For someone who has left. They're signed out and can't sign in, and their rows stay.
export mutation set_disabled(
  staff: Staff,
  edit db: State,
  edit tx: Tx,
  id: Text,
  is_disabled: Bool,
) {
  // Someone who has left can't be found, and nobody is left waiting for them or sharing details.
  claim if succeeds and is_disabled {
    db.mentors.row(id)?.is_listed != true and every key: Text {
      if db.requests.row(key) is some(saved) and saved.status is :waiting | :accepted {
        saved.member_id != id and saved.mentor_id != id
      }
    }
  }

  // Nobody else is hidden, and no request is closed that isn't theirs. Enabling changes neither.
  claim db.mentors.differs_only_at(old db.mentors, id)
  claim every key: Text {
    if (old db.requests).row(key) is some(was) and was.member_id != id and was.mentor_id != id {
      db.requests.row(key) == was
    }
  }

  claim every key: Text {
    if succeeds and is_disabled { db.waits.row(key)?.member_id != id }
  }

  claim if not is_disabled { identical(db, old db) }

  roles.check_is_admin(tx.role)
  if is_disabled {
    members.disable(edit tx, id, members.as_staff(staff), database)

    // The store's rules allow the rest only if that worked, which their proof can't see.
    if not rules.is_disabled(tx, id) { panic("the account has just been disabled") }
    db.hide_mentor(id)
    cancel_open_requests(edit db, id, tx.now)
    wait_changes.after_disabling(edit db, edit tx, id)
  } else {
    members.enable(edit tx, id, members.as_staff(staff), database)
  }
}

// Otherwise people would wait for an answer that can't come, and a mentee would hold a place.
fn cancel_open_requests(edit db: State, user_id: Str, now: Moment) {
  // All of their open requests are canceled, and no other request is touched.
  claim every id: Text {
    db.requests.row(id) == after_leaving((old db.requests).row(id), user_id, now)
  }

  ids = db.requests.all().keys()
  for done, id in ids {
    invariant every key: Text {
      was = (old db.requests).row(key)
      db.requests.row(key)
        == if ids[..done].has(key) { after_leaving(was, user_id, now) } else { was }
    }

    request = db.requests.get(id) else continue
    if request.involves(user_id) and request.is_open() {
      db.requests.put(id, Request { ..request, status: :canceled, changed_at: now })
    }
  }
}

spec fn after_leaving(saved: Request?, user_id: Str, now: Moment) -> Request? {
  request = try saved
  is_theirs = request.member_id == user_id or request.mentor_id == user_id
  if not is_theirs or request.status is not :waiting | :accepted { return request }
  Request { ..request, status: :canceled, changed_at: now }
}
