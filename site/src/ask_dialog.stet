// Where a member writes to a mentor to ask for a conversation.
import widgets/toasts
import ../../src/asking
import ../../src/search { FoundMentor }
import ./contact_card { OwnContactCard }
import ./form_dialog { FormDialog }
import ./name_check { NameNotice }

// `is_current` is false once the mentor has left the results, and `mentor` is then as they were.
pub view AskDialog(mentor: FoundMentor, is_current: Bool, from: Str, to: Str, on.close) {
  <FormDialog label="Ask for a conversation" on.close={on.close()}>
    <form
      key={mentor.id}
      on.submit={
        _ = await Server.asking.ask(mentor.id, from, to, form)
        toasts.show("Your request has been sent to {mentor.name}.", kind: :success)
        on.close()
      }
    >
      <hgroup>
        <h2>"Ask {mentor.name} for a conversation"</h2>
        <p class="muted">{mentor.route.map(stop => stop.name).join(" → ")}</p>
      </hgroup>
      if is_current {
        <NameNotice is_confirmed={mentor.is_name_confirmed}/>
      } else {
        <p class="alert warning" role="status">"This mentor is no longer in the results."</p>
      }
      <label>
        "Your message"
        <textarea
          name="question"
          rows="5"
          required
          autofocus
          placeholder="Say where you are now, and what you'd most like to know."
        ></textarea>
      </label>
      <p class="muted">
        "You'll see each other's contact details only if they accept. They'd get these:"
      </p>
      <OwnContactCard/>
      <footer>
        <button type="button" on.click={on.close()}>"Cancel"</button>
        <button class="primary">"Send request"</button>
      </footer>
    </form>
  </FormDialog>
}
