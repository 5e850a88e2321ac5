// Joining, signing in, and a user's own account.
import calls { Edit }
import server/backend { Password, Session, Tx, User }
import ../share/joining { anyone_may_join }
import ./access
import ./account_mail
import ./state { database, State }

pub type UserName = state.UserName

pub fn name_of(db: State, user_id: Str) -> UserName {
  db.names.get(user_id) else panic("every account has a name")
}

pub data Me { name: UserName, is_name_confirmed: Bool, is_coordinator: Bool, is_admin: Bool }

export query me(user: User, db: State) -> Me {
  claim succeeds and result.is_name_confirmed == (db.confirmed_names.row(user.id) == result.name)

  Me {
    name: name_of(db, user.id),
    is_name_confirmed: db.is_name_confirmed(user.id),
    is_coordinator: access.is_coordinator(user),
    is_admin: access.is_admin(user),
  }
}

export mutation rename(edit db: State, edit tx: Tx, change: Edit<UserName>) -> UserName {
  // The name is saved as it was entered.
  claim every opened: UserName {
    every entered: UserName {
      if succeeds and identical(change, Edit.of(opened, entered)) {
        db.names.row(tx.user_id) == entered
      }
    }
  }

  // Any change ends its confirmation, even an admin's, and saving it unchanged doesn't.
  claim if db.names.row(tx.user_id) == (old db.names).row(tx.user_id) {
    identical(db.confirmed_names, old db.confirmed_names)
  } else {
    db.confirmed_names.row(tx.user_id) is none
  }

  saved = name_of(db, tx.user_id)
  name = change.over(saved)
  if name != saved { db.unconfirm_name(tx.user_id) }
  db.names.put(tx.user_id, name)
  name
}

// The page calls this twice: the first call mails a code, and the second brings it. Without that, a
// stranger could take someone's address, and be given their role by an admin who goes by it. The
// function that's passed last runs in the transaction that adds the user. It can refuse them or
// save rows.
export mutation join(
  edit session: Session,
  name: UserName,
  email: Text,
  password: Password,
  code: Text?,
) by anyone {
  safe to repeat

  if not anyone_may_join { fail calls.forbidden("You need an invitation to join.") }
  account_mail.check_can_send()
  backend.sign_up_with_code(edit session, email, password, code, database, (draft, user) => {
    draft.state.names.insert(user.id, name)
  })
}

export mutation sign_in(edit session: Session, email: Text, password: Password) by anyone {
  safe to repeat

  backend.sign_in(edit session, email, password, database)
}

export mutation change_password(
  edit session: Session,
  user: User,
  old_password: Password,
  new_password: Password,
) {
  backend.change_password(edit session, user, old_password, new_password, database, (_, _) => {})
}
