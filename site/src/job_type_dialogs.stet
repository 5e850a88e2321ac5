// Where a coordinator adds a job type, or renames one.
import editing { Draft }
import widgets/toasts
import ../../src/job_types { ListedType }
import ./form_dialog { FormDialog }
import ./layout { Field }

pub view NewTypeDialog(name: Str, on.close) {
  <FormDialog label="Add a job type" on.close={on.close()}>
    <form
      key={name}
      on.submit={
        // allow(unchecked-edit): The name is only a suggestion for a new type.
        _ = await Server.job_types.add(form)
        toasts.show("The job type was added.", kind: :success)
        on.close()
      }
    >
      <h2>"Add a job type"</h2>
      <Field label="Name" name="name" value={name} required autofocus autocomplete="off"/>
      <Field label="In the field" name="field" list="fields" required autocomplete="off"/>
      <footer>
        <button type="button" on.click={on.close()}>"Cancel"</button>
        <button class="primary">"Add"</button>
      </footer>
    </form>
  </FormDialog>
}

pub view RenameDialog(job_type: ListedType, on.close) {
  var draft = Draft.of(job_types.Naming { name: job_type.name, field: job_type.field })

  <FormDialog label="Rename a job type" on.close={on.close()}>
    <form
      edits={edit @draft}
      key={job_type.id}
      on.submit={
        await Server.job_types.rename(job_type.id, form)
        on.close()
      }
    >
      <h2>"Rename a job type"</h2>
      <p class="muted">"The new name will show in every career that has this job."</p>
      <Field label="Name" value={edit @draft.name} required autofocus autocomplete="off"/>
      <Field
        label="In the field"
        value={edit @draft.field}
        list="fields"
        required
        autocomplete="off"
      />
      <footer>
        <button type="button" on.click={on.close()}>"Cancel"</button>
        <button class="primary">"Save"</button>
      </footer>
    </form>
  </FormDialog>
}
