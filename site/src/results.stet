// The mentors who made one move.
import ../../src/search { FoundMentor }
import ./ask_dialog { AskDialog }
import ./mentor_card { MentorCard }

const cards_at_a_time = 10

pub view Results(found: List<FoundMentor>, from: Str, to: Str) {
  // The dialog isn't part of a card, so a message isn't cut short if that mentor leaves the list.
  var asked: FoundMentor? = none

  if found.is_empty() {
    <p class="alert" role="status">"No mentor has made that move yet."</p>
  } else {
    <div class="stack part">
      <hgroup>
        <h2>"{found.size.with_noun("mentor", "mentors")} made this move"</h2>
        <p class="muted">"Those who took the fewest steps come first, and then the most recent."</p>
      </hgroup>
      <MentorList mentors={found} on.ask={@asked = value}/>
    </div>
  }
  if @asked is some(mentor) {
    <AskDialog mentor={mentor} from={from} to={to} on.close={@asked = none}/>
  }
}

view MentorList(mentors: List<FoundMentor>, on.ask: FoundMentor) {
  var limit = cards_at_a_time

  <ol class="cards">
    for mentor in mentors[..min(@limit, mentors.size)] {
      <MentorCard mentor={mentor} on.ask={on.ask(mentor)}/>
    }
  </ol>
  if mentors.size > @limit {
    <div><button on.click={@limit += cards_at_a_time}>"Show more mentors"</button></div>
  }
}
