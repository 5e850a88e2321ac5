// The coordinator's list of job types.
import ../../src/job_types
import ./layout { Field, Shell }

view JobTypesScreen() at "/job-types" in Shell {
  live types = await Server.job_types.list()

  <title>"Job types"</title>
  <h1>"Job types"</h1>
  <form
    on.submit={
      _ = await Server.job_types.add(form)
      form.reset()
    }
  >
    <Field label="Job type" name="name" required/>
    <Field label="Field" name="field" required/>
    <button class="primary">"Add"</button>
  </form>
  <ul class="list">
    for job_type in @types { <li class="type-name">{job_type.name}</li> }
  </ul>
}
