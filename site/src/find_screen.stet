// The first screen, where a member looks for a mentor. The move is in the address, so that a search
// can be bookmarked or shared.
import ../../src/job_types
import ../../src/search { FoundMentor }
import ./layout { Shell }
import ./mentor_card { MentorCard }
import ./move_picker { MovePicker }

view FindScreen(edit from: Text = "", edit to: Text = "") at "/" in Shell {
  live types = await Server.job_types.list()
  live found = await Server.search.mentors(@from, @to)
  live searchable = @types.filter(it => not it.is_retired or it.mentor_count > 0)

  <title>"Find a mentor"</title>
  <header>
    <hgroup>
      <h1>"What move are you thinking about?"</h1>
      <p>"Find someone who has made it, however many steps it took them."</p>
    </hgroup>
  </header>
  if @types.is_empty() {
    <p class="empty">"The coordinator hasn't listed any job types yet."</p>
    return
  }
  <MovePicker from={edit @from} to={edit @to} types={@searchable}/>
  if not @found.is_empty() {
    <Results key={(@from, @to)} found={@found}/>
  } else if @from != "" and @from == @to {
    <p class="alert" role="status">"Choose two different jobs."</p>
  } else if @from != "" and @to != "" {
    <p class="alert" role="status">"No mentor has made that move yet."</p>
  }
}

const cards_at_a_time = 10

view Results(found: List<FoundMentor>) {
  var limit = cards_at_a_time

  <hgroup>
    <h2 role="status">"{found.size.with_noun("mentor", "mentors")} made this move"</h2>
    <p class="muted">"Those who took the fewest steps come first, and then the most recent."</p>
  </hgroup>
  <ol class="cards">
    for mentor in found[..min(@limit, found.size)] { <MentorCard mentor={mentor}/> }
  </ol>
  if found.size > @limit {
    <div><button on.click={@limit += cards_at_a_time}>"Show more mentors"</button></div>
  }
}
