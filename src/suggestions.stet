// A mentor whose job isn't on the list suggests it, and a coordinator adds or dismisses it.
import calls
import unicode
import server/backend { Staff, Tx }
import ./job_types { Label }
import ./state { State, Suggestion }

const max_waiting_per_member = 5

export query list(_: Staff, db: State) -> List<Text> {
  db.suggestions.all().map(row => Text(row.value().name))
}

export mutation suggest(edit db: State, edit tx: Tx, name: Label) {
  if not job_types.suggested_as(db, name).is_empty() { return }

  if job_types.named(db, name).first() is some((_, known)) {
    reason = if known.is_retired { "has been retired" } else { "is already on the list" }
    fail calls.invalid("“{known.name}” {reason}.", field: "name")
  }

  waiting = db.suggestions.all().values().count(it => it.member_id == tx.user_id)
  if waiting >= max_waiting_per_member {
    fail calls.invalid("You already have {waiting} suggestions waiting for the coordinator.")
  }

  db.suggestions.insert(unicode.name_key(name), Suggestion {
    name: job_types.trimmed(name, "name"),
    member_id: tx.user_id,
  })
}

export mutation dismiss(_: Staff, edit db: State, name: Text) {
  db.suggestions.remove(unicode.name_key(name))
}
