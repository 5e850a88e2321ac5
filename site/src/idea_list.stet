// Links to moves that mentors have made, for when there are no results to show.
import ../../src/ideas { Idea }
import ./route { steps_text }

table heading(has_from: Bool, has_to: Bool) -> Str {
  false | false => "Moves that our mentors have made"
  true  | false => "Where mentors went from there"
  false | true  => "How mentors got there"
  true  | true  => "Moves with the same start, or the same goal"
}

pub view IdeaList(from: Str, to: Str) {
  live answer = Server.ideas.near(from, to)

  found = @answer else return

  if not found.is_empty() {
    <div class="stack part">
      <h2>{heading(from != "", to != "")}</h2>
      <ul>
        for idea in found key idea.move { <li><IdeaLink idea={idea}/></li> }
      </ul>
    </div>
  } else if from == "" or to == "" {
    <div class="empty">
      <p>"There are no mentors to suggest yet. Have you changed careers yourself?"</p>
      <a class="button" href="/career">"Enter your career"</a>
    </div>
  }
}

view IdeaLink(idea: Idea) {
  <a class="card idea" href="/?from={idea.move.from_id}&to={idea.move.to_id}">
    <b class="origin">{idea.move.from}</b>
    <span class="sr-only">" to "</span>
    <b class="goal">{idea.move.to}</b>
    <small class="muted">
      "{idea.mentor_count.with_noun("mentor", "mentors")} · "
      if idea.mentor_count > 1 { "as few as " }
      {steps_text(idea.fewest_steps)}
    </small>
  </a>
}
