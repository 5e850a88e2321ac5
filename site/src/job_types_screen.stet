// The coordinator's list of job types.
import icons { Icon }
import extra/data_table { DataTable }
import ../../src/job_types { ListedType }
import ../../src/overview { Totals }
import ../../src/suggestions
import ./job_type_dialogs { NewTypeDialog, RenameDialog }
import ./layout { Shell }

const columns = [
  data_table.column("name", "Job type"),
  data_table.column("field", "Field", filter: true),
  data_table.column("mentor_count", "Mentors"),
  data_table.actions_column("Actions", width: 190),
]

view JobTypesScreen() at "/job-types" in Shell {
  live types = await Server.job_types.list()
  live totals = await Server.overview.totals()
  live suggested = await Server.suggestions.list()
  live table = data_table.table(@types, it => it.id, columns)

  // While a type is being added, this is the name that its form starts with.
  var adding: Text? = none

  // The dialog isn't part of a row, since someone else's change can move that to another page.
  var renaming_id: Text? = none

  <title>"Job types"</title>
  <header>
    <hgroup>
      <h1>"Job types"</h1>
      <p>"Mentors build their careers from this list. Broad types make for more matches."</p>
    </hgroup>
    <button class="primary" on.click={@adding = ""}>
      <Icon name={icons.plus}/>"New job type"
    </button>
  </header>
  <Overview totals={@totals}/>
  if not @suggested.is_empty() {
    <Suggestions names={@suggested} on.add={@adding = value}/>
  }
  if @types.is_empty() {
    <div class="empty">
      <p>"Nobody can enter a career until there are some job types."</p>
      <button on.click={await Server.job_types.add_common()}>"Start with some common ones"</button>
    </div>
  } else {
    <DataTable table={@table} label="Job types">
      view cell(job_type, field) {
        match field {
          "name" => <TypeName job_type={job_type}/>
          "actions" => <TypeActions job_type={job_type} on.rename={@renaming_id = job_type.id}/>
          else => "{@table.cell_text(job_type, field)}"
        }
      }
    </DataTable>
  }
  if @adding is some(name) { <NewTypeDialog name={name} on.close={@adding = none}/> }
  if @types.first_where(it => it.id == @renaming_id) is some(job_type) {
    <RenameDialog job_type={job_type} on.close={@renaming_id = none}/>
  }
  <datalist id="fields">
    for field in Set.of(@types.map(it => Text(it.field))) { <option value={field}></option> }
  </datalist>
}

view Overview(totals: Totals) {
  <dl class="stats">
    <div><dt>"Mentors"</dt><dd>"{totals.mentors}"</dd></div>
    <div><dt>"Free places"</dt><dd>"{totals.free_places}"</dd></div>
    <div><dt>"Requests waiting"</dt><dd>"{totals.waiting}"</dd></div>
    <div><dt>"Under way"</dt><dd>"{totals.under_way}"</dd></div>
  </dl>
}

view TypeName(job_type: ListedType) {
  <span class="type-name" class.muted={job_type.is_retired}>{job_type.name}</span>
  if job_type.is_retired { " " <span class="badge">"Retired"</span> }
}

view TypeActions(job_type: ListedType, on.rename) {
  live verb = if job_type.is_retired { "Restore" } else { "Retire" }

  <button class="ghost small" aria-label="Rename {job_type.name}" on.click={on.rename()}>
    "Rename"
  </button>
  <button
    class="ghost small"
    aria-label="{@verb} {job_type.name}"
    on.click={await Server.job_types.set_retired(job_type.id, not job_type.is_retired)}
  >
    {@verb}
  </button>
}

view Suggestions(names: List<Text>, on.add: Text) {
  <div class="card stack suggestions">
    <h2>"Suggested by members"</h2>
    <ul class="list">
      for name in names {
        <li>
          <div><b>{name}</b></div>
          <button
            class="ghost small"
            aria-label="Dismiss {name}"
            on.click={await Server.suggestions.dismiss(name)}
          >
            "Dismiss"
          </button>
          <button class="small" aria-label="Add {name}" on.click={on.add(name)}>
            "Add to the list"
          </button>
        </li>
      }
    </ul>
  </div>
}
