// The coordinator's list of job types.
import editing { Draft }
import icons { Icon }
import extra/data_table { DataTable }
import widgets/dialog
import widgets/toasts
import ../../src/job_types { ListedType }
import ./layout { Field, Shell }

const columns = [
  data_table.column("name", "Job type"),
  data_table.column("field", "Field", filter: true),
  data_table.column("mentor_count", "Mentors"),
  data_table.actions_column("Actions", width: 190),
]

view JobTypesScreen() at "/job-types" in Shell {
  live types = await Server.job_types.list()
  live table = data_table.table(@types, it => it.id, columns)
  var is_adding = false

  <title>"Job types"</title>
  <header>
    <hgroup>
      <h1>"Job types"</h1>
      <p>"Mentors build their careers from this list. Broad types make for more matches."</p>
    </hgroup>
    <button class="primary" on.click={@is_adding = true}>
      <Icon name={icons.plus}/>"New job type"
    </button>
  </header>
  if @types.is_empty() {
    <div class="empty">
      <p>"Nobody can enter a career until there are some job types."</p>
      <button on.click={await Server.job_types.add_common()}>"Start with some common ones"</button>
    </div>
  } else {
    <DataTable table={@table} label="Job types">
      view cell(job_type, field) {
        match field {
          "name" => <TypeName job_type={job_type}/>
          "actions" => <TypeActions job_type={job_type}/>
          else => "{@table.cell_text(job_type, field)}"
        }
      }
    </DataTable>
  }
  if @is_adding { <NewTypeDialog on.close={@is_adding = false}/> }
  <datalist id="fields">
    for field in Set.of(@types.map(it => Text(it.field))) { <option value={field}></option> }
  </datalist>
}

view TypeName(job_type: ListedType) {
  <span class="type-name" class.muted={job_type.is_retired}>{job_type.name}</span>
  if job_type.is_retired { " " <span class="badge">"Retired"</span> }
}

view TypeActions(job_type: ListedType) {
  live verb = if job_type.is_retired { "Restore" } else { "Retire" }
  var is_renaming = false

  <button class="ghost small" aria-label="Rename {job_type.name}" on.click={@is_renaming = true}>
    "Rename"
  </button>
  <button
    class="ghost small"
    aria-label="{@verb} {job_type.name}"
    on.click={await Server.job_types.set_retired(job_type.id, not job_type.is_retired)}
  >
    {@verb}
  </button>
  if @is_renaming {
    <RenameDialog job_type={job_type} on.close={@is_renaming = false}/>
  }
}

view NewTypeDialog(on.close) {
  <dialog.Dialog aria-label="Add a job type" on.close={on.close()}>
    <form
      on.submit={
        _ = await Server.job_types.add(form)
        toasts.show("The job type was added.", kind: :success)
        on.close()
      }
    >
      <h2>"Add a job type"</h2>
      <Field label="Name" name="name" required autofocus autocomplete="off"/>
      <Field label="In the field" name="field" list="fields" required autocomplete="off"/>
      <footer>
        <button type="button" on.click={on.close()}>"Cancel"</button>
        <button class="primary">"Add"</button>
      </footer>
    </form>
  </dialog.Dialog>
}

view RenameDialog(job_type: ListedType, on.close) {
  var draft = Draft.of(job_types.Naming { name: job_type.name, field: job_type.field })

  <dialog.Dialog aria-label="Rename a job type" on.close={on.close()}>
    <form
      edits={edit @draft}
      key={job_type.id}
      on.submit={
        await Server.job_types.rename(job_type.id, form)
        on.close()
      }
    >
      <h2>"Rename a job type"</h2>
      <p class="muted">"The new name will show in every career that has this job."</p>
      <Field label="Name" value={edit @draft.name} required autofocus autocomplete="off"/>
      <Field
        label="In the field"
        value={edit @draft.field}
        list="fields"
        required
        autocomplete="off"
      />
      <footer>
        <button type="button" on.click={on.close()}>"Cancel"</button>
        <button class="primary">"Save"</button>
      </footer>
    </form>
  </dialog.Dialog>
}
