// The mentors who made one move.
import calls { CallError }
import ../../src/search { FoundMentor }
import ../../src/waiting
import ./ask_dialog { AskDialog }
import ./idea_list { IdeaList }
import ./mentor_card { MentorCard }
import ./route_map { RouteMap }
import ./wait_card { WaitCard }

const cards_at_a_time = 10

// The query isn't awaited, since an awaited one keeps its last result while its arguments change.
pub view Search(from: Str, to: Str) {
  live answer = Server.search.mentors(from, to)

  if @answer is some(found) {
    <Results found={found} from={from} to={to}/>
    if found.is_empty() { <IdeaList from={from} to={to}/> }
  } else {
    <p class="alert" role="status">{why_no_answer(@answer.failure)}</p>
  }
}

fn why_no_answer(failure: CallError?) -> Text {
  error = failure else return "Searching…"
  if error.kind is not :unreachable { return error.message }
  "Can't reach the server. This search will be tried again."
}

view Results(found: List<FoundMentor>, from: Str, to: Str) {
  // The dialog isn't part of a card, so a message isn't cut short if that mentor leaves the list.
  var asked: FoundMentor? = none

  if found.is_empty() {
    <p class="alert" role="status">"No mentor has made that move yet."</p>
  }
  <WaitingList found={found} from={from} to={to} on.ask={@asked = value}/>
  if not found.is_empty() { <Matches found={found} on.ask={@asked = value}/> }
  if @asked is some(mentor) {
    current: read FoundMentor? = found.first_where(it => it.id == mentor.id)
    <AskDialog
      mentor={current else mentor}
      is_current={current is not none}
      from={from}
      to={to}
      on.close={@asked = none}
    />
  }
}

// The query isn't awaited, or the server couldn't draw this screen (src/replies.stet).
view WaitingList(found: List<FoundMentor>, from: Str, to: Str, on.ask: FoundMentor) {
  live answer = Server.waiting.mine()

  waits = @answer else return

  if waits.first_where(it => it.move.from_id == from and it.move.to_id == to) is some(wait) {
    <WaitCard wait={wait}>
      if found.first_where(it => it.id == wait.held?.mentor_id) is some(mentor) {
        <button class="primary" on.click={on.ask(mentor)}>"Ask for this place"</button>
      }
    </WaitCard>
  } else if not found.any(it => it.standing is :may_ask) {
    <div class="card card-head">
      <hgroup>
        <h3>"There's nobody to ask just now"</h3>
        <p class="muted">"When your turn comes, we'll mail you and hold a place for 72 hours."</p>
      </hgroup>
      <button class="primary" on.click={await Server.waiting.join(from, to)}>
        "Join the waiting list"
      </button>
    </div>
  }
}

view Matches(found: List<FoundMentor>, on.ask: FoundMentor) {
  var chosen_via: List<Text>? = none
  live ways = route_map.ways_taken(found)
  live chosen = @ways.first_where(way => way.via == @chosen_via)
  live shown = found.filter(it => @chosen is none or route_map.jobs_between(it) == @chosen_via)

  best = found.first() else return

  <div class="stack part">
    <h2>"{found.size.with_noun("mentor", "mentors")} made this move"</h2>
    if @ways.size > 1 {
      <RouteMap
        from={best.route[0].name}
        to={best.route[best.steps].name}
        ways={@ways}
        chosen={@chosen}
        on.choose={@chosen_via = value?.via}
      />
    }
    if @shown.size < found.size {
      <p class="muted">
        "Showing {@shown.size} of {found.size}. "
        <button class="link" on.click={@chosen_via = none}>"Show everyone"</button>
      </p>
    } else if found.size > 1 {
      <p class="muted">"Those who took the fewest steps come first, and then the most recent."</p>
    }
    <MentorList mentors={@shown} on.ask={on.ask(value)}/>
  </div>
}

view MentorList(mentors: List<FoundMentor>, on.ask: FoundMentor) {
  var limit = cards_at_a_time

  <ol class="cards">
    for mentor in mentors[..min(@limit, mentors.size)] {
      <MentorCard mentor={mentor} on.ask={on.ask(mentor)}/>
    }
  </ol>
  if mentors.size > @limit {
    <div><button on.click={@limit += cards_at_a_time}>"Show more mentors"</button></div>
  }
}
