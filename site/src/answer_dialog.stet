// Where a mentor accepts or declines a request, with a reply if they like.
import ../../src/conversations { Conversation }
import ../../src/requests
import ./form_dialog { FormDialog }

pub data Answering { conversation: Conversation, is_accepting: Bool }

pub view AnswerDialog(answering: Answering, on.close) {
  live id = answering.conversation.id
  live verb = if answering.is_accepting { "Accept" } else { "Decline" }

  <FormDialog label="Answer a request" on.close={on.close()}>
    <form
      key={@id}
      on.submit={
        if answering.is_accepting {
          await Server.requests.accept(@id, form)
        } else {
          await Server.requests.decline(@id, form)
        }

        on.close()
      }
    >
      <h2>"{@verb} {answering.conversation.name}'s request"</h2>
      <p class="muted">
        if answering.is_accepting {
          "They'll take one of your places, and you'll see each other's contact details."
        } else {
          "Your contact details stay hidden, and they can't ask you again for 30 days."
        }
      </p>
      <label>"Your reply (optional)" <textarea name="reply" rows="4" autofocus></textarea></label>
      <footer>
        <button type="button" on.click={on.close()}>"Cancel"</button>
        <button class="primary">"{@verb} request"</button>
      </footer>
    </form>
  </FormDialog>
}
