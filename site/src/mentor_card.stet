// One mentor in the results of a search.
import avatar { Avatar }
import ../../src/search { FoundMentor }
import ./route { Route, steps_text }
import ./timeline { Timeline }

pub view MentorCard(mentor: FoundMentor) {
  <li class="card stack mentor">
    <div class="card-head">
      <Avatar name={mentor.name}/>
      <hgroup>
        <h3>{mentor.name}</h3>
        <p class="muted">"{steps_text(mentor.steps)} · arrived in {mentor.year}"</p>
      </hgroup>
    </div>
    <div class="drawing"><Route stops={mentor.route}/></div>
    if not mentor.introduction.is_blank() { <p class="written">{mentor.introduction}</p> }
    <details>
      <summary>"See the whole career"</summary>
      <Timeline stops={mentor.career} move={(mentor.start, mentor.start + mentor.steps)}/>
    </details>
  </li>
}
