// Where someone becomes a mentor, and later keeps their career up to date.
import drafts
import editing { Draft }
import widgets/toasts
import ../../share/stops { Stop }
import ../../src/job_types { ListedType }
import ../../src/profile { JobEntry, Profile }
import ./career_fields { CareerFields }
import ./job_choices
import ./layout { Shell }
import ./suggest_dialog { SuggestDialog }
import ./timeline { Timeline }

view ProfileScreen() at "/career" in Shell {
  live saved = await Server.profile.mine()
  live types = await Server.job_types.list()
  var is_suggesting = false

  <title>"Your career"</title>
  <header>
    <hgroup>
      <h1>
        if @saved.jobs.is_empty() { "Become a mentor" } else { "Your career" }
      </h1>
      <p>"Someone is wondering about a move that you've already made. Help them find you."</p>
    </hgroup>
    <button on.click={@is_suggesting = true}>"Is your job missing?"</button>
  </header>
  if @types.is_empty() {
    <p class="empty">"The coordinator hasn't listed any job types yet."</p>
  } else {
    <ProfileForm saved={@saved} types={@types}/>
  }
  if @is_suggesting { <SuggestDialog on.close={@is_suggesting = false}/> }
}

view ProfileForm(saved: Profile, types: List<ListedType>) {
  var draft = Draft.of(saved).preset((edit new) => {
    if saved.jobs.is_empty() {
      for id in 1..=2 { new.jobs.add().id.set(id) }
    }
  })

  live stops = @draft.jobs.filter_map(job => stop_for(job, types))

  <form
    class="with-aside"
    edits={edit @draft}
    key={1}
    on.submit={
      await Server.profile.save(form)
      toasts.show("Your career has been saved.", kind: :success)
    }
  >
    <div class="stack">
      // A page keeps typed text by itself, but not added rows or what a picker holds.
      <drafts.Autosave name="career"/>
      <div class="card stack">
        <hgroup>
          <h2>"Your jobs"</h2>
          <p class="muted">
            "Start with the earliest. Leave “Until” empty for a job that you still have."
          </p>
        </hgroup>
        <CareerFields jobs={edit @draft.jobs} saved={saved.jobs} types={types}/>
      </div>
      <MentoringFields profile={edit @draft}/>
      <div><button class="primary">"Save"</button></div>
    </div>
    <aside class="card stack">
      <h2>"What members will see"</h2>
      if @stops.is_empty() {
        <p class="muted">"Your career will be drawn here as you fill it in."</p>
      } else {
        <Timeline stops={@stops}/>
      }
    </aside>
  </form>
}

// Returns none for a job that hasn't been filled in yet.
fn stop_for(job: Draft<JobEntry>, types: [ListedType]) -> Stop? {
  job_type = try job_choices.with_id(types, try job.type_id.value())
  Stop { name: job_type.label, since: try job.since.value(), until: job.until.value() }
}

view MentoringFields(edit profile: Draft<Profile>) {
  <div class="card stack">
    <h2>"Your mentoring"</h2>
    <label>
      "Introduction"
      <textarea aria-label="Introduction" rows="3" value={edit @profile.introduction}></textarea>
      <small>
        "What was hard, and what can you help with? Every member can read this, so leave out your contact details."
      </small>
    </label>
    <label>
      "Most mentees at a time"
      <input
        class="short"
        aria-label="Most mentees at a time"
        type="number"
        value={edit @profile.places}
        required
      />
      <small>"When you have this many, nobody else can ask you."</small>
    </label>
    <label>
      <input type="checkbox" role="switch" checked={edit @profile.is_listed}/>
      "Show me in searches"
    </label>
    <p class="muted">
      "Your " <a href="/account">"contact details"</a> " are hidden until you accept someone."
    </p>
  </div>
}
