// Where a mentor accepts or declines a request, with a reply if they like.
import ../../src/conversations { Conversation }
import ../../src/requests
import ./contact_card { OwnContactCard }
import ./form_dialog { FormDialog }
import ./name_check { NameNotice }

pub view AnswerDialog(conversation: Conversation, is_accepting: Bool, on.close) {
  live id = conversation.id
  live verb = if is_accepting { "Accept" } else { "Decline" }

  <FormDialog label="Answer a request" on.close={on.close()}>
    <form
      key={@id}
      on.submit={
        if is_accepting {
          await Server.requests.accept(@id, form)
        } else {
          await Server.requests.decline(@id, form)
        }

        on.close()
      }
    >
      <h2>"{@verb} {conversation.name}'s request"</h2>
      if is_accepting {
        <NameNotice is_confirmed={conversation.is_name_confirmed}/>
        <p class="muted">
          "They'll take one of your places, and you'll see each other's contact details. They'll get these:"
        </p>
        <OwnContactCard/>
      } else {
        <p class="muted">
          "Your contact details stay hidden, and they can't ask you again for 30 days."
        </p>
      }
      <label>"Your reply (optional)" <textarea name="reply" rows="4" autofocus></textarea></label>
      <footer>
        <button type="button" on.click={on.close()}>"Cancel"</button>
        <button class="primary">"{@verb} request"</button>
      </footer>
    </form>
  </FormDialog>
}
