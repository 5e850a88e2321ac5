// Where a mentor asks the coordinator for a job type that's missing.
import widgets/toasts
import ../../src/suggestions
import ./form_dialog { FormDialog }
import ./layout { Field }

pub view SuggestDialog(on.close) {
  <FormDialog label="New suggestion" on.close={on.close()}>
    <form
      on.submit={
        await Server.suggestions.suggest(form)
        toasts.show("Thank you. The coordinator will see your suggestion.", kind: :success)
        on.close()
      }
    >
      <h2>"Suggest a job type"</h2>
      <p class="muted">
        "A broad type such as “Teacher” matches more people than a job title does."
      </p>
      <Field label="Missing job type" name="name" required autofocus autocomplete="off"/>
      <footer>
        <button type="button" on.click={on.close()}>"Cancel"</button>
        <button class="primary">"Suggest"</button>
      </footer>
    </form>
  </FormDialog>
}
