// One mentor in the results of a search.
import avatar { Avatar }
import locale
import ../../src/search { FoundMentor }
import ./name_check { NameNote }
import ./route { length_text, Route, steps_text }
import ./timeline { Timeline }

pub view MentorCard(mentor: FoundMentor, on.ask) {
  <li class="card stack mentor">
    <div class="card-head">
      <Avatar name={mentor.name}/>
      <hgroup>
        <h3>{mentor.name}</h3>
        <p class="muted">
          "{steps_text(mentor.steps)} · arrived in {mentor.year} · "
          <NameNote is_confirmed={mentor.is_name_confirmed}/>
        </p>
      </hgroup>
      <div class="row standing"><Standing mentor={mentor} on.ask={on.ask()}/></div>
    </div>
    <div class="drawing">
      <Route stops={mentor.route}/>
      if length_text(mentor.route) is some(length) { <p class="length muted">{length}</p> }
    </div>
    if not mentor.introduction.is_blank() { <p class="written">{mentor.introduction}</p> }
    <details>
      <summary>"See the whole career"</summary>
      <Timeline stops={mentor.career} move={(mentor.start, mentor.start + mentor.steps)}/>
    </details>
  </li>
}

view Standing(mentor: FoundMentor, on.ask) {
  match mentor.standing {
    :may_ask => {
      <span class="status success">"{mentor.free_places.with_noun("place", "places")} free"</span>
      <button class="primary" aria-label="Ask {mentor.name}" on.click={on.ask()}>
        "Ask for a conversation"
      </button>
    }
    :waiting => <span class="status warning">"Waiting for their answer"</span>
    :accepted => {
      <span class="status primary">"Your mentor"</span>
      <a class="button" href="/conversations?side=member">"See contact details"</a>
    }
    :declined(ask_again_at) => <span class="status">
      "Declined. You can ask again from {locale.date_time(ask_again_at)}."
    </span>
    :full => <span class="status">"No place free just now"</span>
    :held => <span class="status">
      "All remaining places are held for members who were waiting"
    </span>
  }
}
