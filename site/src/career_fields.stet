// The part of a mentor's form that has their jobs.
import editing { Draft }
import icons { Icon }
import extra/sortable { Sortable }
import widgets/combobox
import ../../src/job_types { ListedType }
import ../../src/profile { JobEntry }
import ./job_choices
import ./layout { Field }

pub view CareerFields(
  edit jobs: Draft<List<JobEntry>>,
  saved: List<JobEntry>,
  types: List<ListedType>,
) {
  live ids = @jobs.map(job => job.id.value() else 0)

  // A retired type may stay in a career that already has it.
  live offered = types.filter(it => not it.is_retired or saved.any(job => job.type_id == it.id))

  <Sortable
    items={@ids}
    id={id => id}
    name={id => "job {(@ids.find(id) else 0) + 1}"}
    label="Your jobs"
    on.move={
      moved = @jobs.remove(value.from.index)
      @jobs.insert(value.to.index, moved)
    }
  >
    view row(id) {
      if @ids.find(id) is some(at) {
        <JobFields
          job={edit @jobs[at]}
          number={at + 1}
          types={types}
          offered={@offered}
          on.remove={@jobs.retain(job => job.id.value() != id)}
        />
      }
    }
  </Sortable>
  <button type="button" class="add" on.click={@jobs.add().id.set(Random.below(1 << 50))}>
    <Icon name={icons.plus}/>"Add a job"
  </button>
}

view JobFields(
  edit job: Draft<JobEntry>,
  number: Int,
  types: List<ListedType>,
  offered: List<ListedType>,
  on.remove,
) {
  var typed = ""

  <div class="job">
    <div class="job-type">
      <label>
        "Job {number}"
        <combobox.SelectField
          value={edit @job.type_id}
          options={job_choices.matching(offered, @typed)}
          saved={job_choices.with_id(types, @job.type_id.value() else "")}
          mode={:auto_highlight}
          on.search={@typed = value}
          aria-label="Job {number}"
          placeholder="Choose a job type"
          required
        />
      </label>
    </div>
    <Field
      label="From"
      aria-label="Job {number} from"
      inputmode="numeric"
      placeholder="Year"
      value={edit @job.since}
      required
    />
    <Field
      label="Until"
      aria-label="Job {number} until"
      inputmode="numeric"
      placeholder="Now"
      value={edit @job.until}
    />
    <button
      type="button"
      class="ghost icon"
      aria-label="Remove job {number}"
      on.click={on.remove()}
    >
      <Icon name={icons.trash_2}/>
    </button>
  </div>
}
