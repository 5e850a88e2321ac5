// The first screen, where a member looks for a mentor. The move is in the address, so that a search
// can be bookmarked or shared.
import ../../src/job_types
import ./idea_list { IdeaList }
import ./layout { Shell }
import ./move_picker { MovePicker }
import ./results { Search }

view FindScreen(edit from: Text = "", edit to: Text = "") at "/" in Shell {
  live types = await Server.job_types.list()

  // A link from an old request may name a retired type that no mentor has any more.
  live searchable = @types.filter(it => {
    not it.is_retired or it.mentor_count > 0 or it.id == @from or it.id == @to
  })

  <title>"Find a mentor"</title>
  <header>
    <hgroup>
      <h1>"What move are you thinking about?"</h1>
      <p>"Find someone who has made it, however many steps it took them."</p>
    </hgroup>
  </header>
  if @types.is_empty() {
    <p class="empty">"The coordinator hasn't listed any job types yet."</p>
    return
  }
  <MovePicker from={edit @from} to={edit @to} types={@searchable}/>
  if @from != "" and @from == @to {
    <p class="alert" role="status">"Choose two different jobs."</p>
  }
  if @from != "" and @to != "" and @from != @to {
    <Search key={(@from, @to)} from={@from} to={@to}/>
  } else {
    <IdeaList from={@from} to={@to}/>
  }
}
