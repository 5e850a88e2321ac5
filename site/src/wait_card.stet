// One of a member's waits, as Conversations and that move's search both show it.
import locale
import widgets/dialog
import ../../src/job_types { NamedMove }
import ../../src/waiting { HeldPlace, OwnWait }

// The children are this screen's way to ask for a place that's on offer.
pub view WaitCard(wait: OwnWait, children: view()) {
  live move = wait.move

  <div class="card stack wait">
    <div class="card-head">
      <hgroup>
        <h3><a href="/?from={@move.from_id}&to={@move.to_id}">"{@move.from} → {@move.to}"</a></h3>
        <p class="muted">
          "You're on the waiting list, with {ahead_text(wait.ahead)} ahead of you."
        </p>
      </hgroup>
      <LeaveButton move={@move}/>
    </div>
    if wait.held is some(held) {
      <div class="row offer" class.open={not held.is_asked}>
        <p role="status">{describe(held)}</p>
        if not held.is_asked {
          <PassButton move={@move} held={held}/>
          children()
        }
      </div>
    }
  </div>
}

fn ahead_text(ahead: Int) -> Text {
  if ahead == 0 { "nobody" } else { ahead.with_noun("member", "members") }
}

fn describe(held: HeldPlace) -> Text {
  (name, until) = (held.mentor_name, locale.date_time(held.until))
  if held.is_asked {
    "You've asked {name}. Your place is held until they answer, or until {until} at the latest."
  } else {
    "A place with {name} is held for you. Ask or pass by {until}, or your wait will end."
  }
}

view LeaveButton(move: NamedMove) {
  <button
    class="ghost"
    aria-label="Leave the list for {move.from} to {move.to}"
    on.click={
      if await dialog.confirm(
        "Leave this waiting list?",
        detail: "You'll lose your turn, and any place that's held for you.",
        accept: "Leave",
        is_destructive: true,
      ) {
        await Server.waiting.leave(move.from_id, move.to_id)
      }
    }
  >
    "Leave the list"
  </button>
}

view PassButton(move: NamedMove, held: HeldPlace) {
  <button
    aria-label="Pass on {held.mentor_name}"
    on.click={
      // Another offer may take this one's place while the question is open.
      mentor_id = copy held.mentor_id
      if await dialog.confirm(
        "Pass on {held.mentor_name}?",
        detail: "You'll keep your turn, but won't be offered this mentor again for this move.",
        accept: "Pass on this place",
      ) {
        await Server.waiting.pass(move.from_id, move.to_id, mentor_id)
      }
    }
  >
    "Pass"
  </button>
}
