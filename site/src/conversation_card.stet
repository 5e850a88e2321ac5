// One request, as either of the two people in it sees it.
import avatar { Avatar }
import icons { Icon }
import locale
import widgets/dialog
import widgets/relative_time { RelativeTime }
import ../../src/conversations { Conversation, Status }
import ../../src/requests
import ../../src/undoing
import ./contact_card { ContactCard }
import ./name_check { NameNote }

// Which of the two people is looking.
pub table Side | label: Str {
  mentor       | "People who asked me"
  member       | "Mentors I asked"
}

table latest_event(status: Status, is_resumed: Bool) -> Str {
  :waiting   | _     => "Asked"
  :accepted  | false => "Accepted"
  :accepted  | true  => "Resumed"
  :declined  | _     => "Declined"
  :withdrawn | _     => "Withdrawn"
  :finished  | _     => "Finished"
  :canceled  | _     => "Closed when an account was disabled"
}

// `on.answer` is given true for Accept, and false for Decline.
pub view ConversationCard(conversation: Conversation, side: Side, is_full: Bool, on.answer: Bool) {
  live move = conversation.move

  <li class="card stack conversation">
    <div class="card-head">
      <Avatar name={conversation.name}/>
      <hgroup>
        <h3>{conversation.name}</h3>
        <p class="muted">
          <a href="/?from={@move.from_id}&to={@move.to_id}">"{@move.from} → {@move.to}"</a>
          " · {latest_event(conversation.status, conversation.is_resumed)} "
          <RelativeTime at={conversation.changed_at} is_past={true}/>
          " · "
          <NameNote is_confirmed={conversation.is_name_confirmed}/>
        </p>
      </hgroup>
      <div class="row">
        match (conversation.status, side) {
          (:waiting, :mentor) => <AnswerButtons
            name={conversation.name}
            is_full={is_full}
            on.answer={on.answer(value)}
          />
          (:waiting, :member) => <WithdrawButton conversation={conversation}/>
          (:accepted, _) => <FinishButton conversation={conversation} side={side}/>
          (:finished, _) => <UndoButton conversation={conversation}/>
          else => {}
        }
      </div>
    </div>
    <div class="body">
      <Messages conversation={conversation} side={side}/>
      if conversation.contact is some(details) {
        <ContactCard details={details}/>
      } else if conversation.status is :waiting {
        <p class="locked muted">
          <Icon name={icons.lock}/>"Contact details are hidden until this is accepted."
        </p>
      }
    </div>
  </li>
}

view Messages(conversation: Conversation, side: Side) {
  <dl class="messages">
    <dt>
      if side is :member { "You" } else { {conversation.name} }
    </dt>
    <dd class="written">{conversation.question}</dd>
    if not conversation.reply.is_blank() {
      <dt>
        if side is :mentor { "You" } else { {conversation.name} }
      </dt>
      <dd class="written">{conversation.reply}</dd>
    }
  </dl>
}

view AnswerButtons(name: Str, is_full: Bool, on.answer: Bool) {
  if is_full {
    <small class="muted">"You need a free place to accept."</small>
  }
  <button aria-label="Decline {name}" on.click={on.answer(false)}>"Decline"</button>
  <button class="primary" aria-label="Accept {name}" disabled={is_full} on.click={on.answer(true)}>
    "Accept"
  </button>
}

view WithdrawButton(conversation: Conversation) {
  <button
    aria-label="Withdraw your request to {conversation.name}"
    on.click={await Server.requests.withdraw(conversation.id)}
  >
    "Withdraw"
  </button>
}

fn undo_terms(conversation: Conversation, side: Side) -> Text {
  if conversation.is_finish_final { return "This time it's final, and can't be undone." }
  limits = match side {
    :mentor => "{conversation.name} asks you again or the place is filled"
    :member =>
      "you ask {conversation.name} again, or the place is filled or held for another member"
  }

  "You can undo it for 24 hours, just once, unless {limits}."
}

view FinishButton(conversation: Conversation, side: Side) {
  <button
    aria-label="Finish with {conversation.name}"
    on.click={
      detail = "This frees the place, and you'll no longer see each other's contact details here."
        + " {undo_terms(conversation, side)}"
      if await dialog.confirm(
        "Finish with {conversation.name}?",
        detail: detail,
        accept: "Finish mentoring",
      ) {
        await Server.requests.finish(conversation.id)
      }
    }
  >
    "Finish"
  </button>
}

view UndoButton(conversation: Conversation) {
  until = conversation.undo_until else return

  <small class="muted">"You can undo this until {locale.date_time(until)}."</small>
  <button
    aria-label="Undo finishing with {conversation.name}"
    on.click={await Server.undoing.undo_finish(conversation.id)}
  >
    "Undo"
  </button>
}
