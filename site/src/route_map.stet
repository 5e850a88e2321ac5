// All the ways that mentors made one move, as lines that fan out from the first job and meet again
// at the second. Each line is a button that picks its mentors.
import ../../src/search { FoundMentor }

// `via` has the names of the jobs between the two ends.
pub data Way { via: List<Text>, mentor_count: Int }

const most_lines = 6
const most_stations = 3

pub fn jobs_between(mentor: FoundMentor) -> List<Text> {
  mentor.route[1..mentor.route.size - 1].map(stop => stop.name)
}

// The ways are in the order of their best mentors.
pub fn ways_taken(mentors: [FoundMentor]) -> List<Way> {
  var counts = Map<List<Text>, Int>()
  for mentor in mentors { counts.get_or_insert(jobs_between(mentor), 0) += 1 }
  counts.map((via, mentor_count) => Way { via, mentor_count })
}

pub view RouteMap(from: Str, to: Str, ways: List<Way>, chosen: Way?, on.choose: Way?) {
  live drawn: List<Way> = ways[..min(ways.size, most_lines)]

  <figure class="card">
    <div class="map">
      <b class="origin">{from}</b>
      <div class="fan out"><Fan ways={@drawn} chosen={chosen}/></div>
      <div class="lines">
        for way in @drawn key way.via {
          <button
            class="plain line"
            class.dimmed={chosen is not none and chosen != way}
            aria-label={describe(way)}
            aria-pressed={chosen == way}
            on.click={on.choose(if chosen == way { none } else { way })}
          >
            <span class="rail" style.height="{thickness(way)}px"></span>
            <span class="stations"><Stations via={way.via}/></span>
            <small>{way.mentor_count.with_noun("mentor", "mentors")}</small>
          </button>
        }
      </div>
      <div class="fan in"><Fan ways={@drawn} chosen={chosen}/></div>
      <b class="goal">{to}</b>
    </div>
    <figcaption class="muted">
      if ways.size > most_lines {
        "These are the {most_lines} shortest of {ways.size} ways there. "
      } else {
        "They found {ways.size} ways there. "
      }
      "Pick a line to see who took it."
    </figcaption>
  </figure>
}

// Curves from one end of the move to each line. A line's row is two units high.
view Fan(ways: [Way], chosen: Way?) {
  <svg viewBox="0 0 2 {ways.size * 2}" preserveAspectRatio="none" aria-hidden="true">
    for at, way in ways key at {
      <path
        class.dimmed={chosen is not none and chosen != way}
        d="M 0 {ways.size} C 1 {ways.size} 1 {at * 2 + 1} 2 {at * 2 + 1}"
        stroke-width="{thickness(way)}"
      />
    }
  </svg>
}

fn thickness(way: Way) -> Int { 2 + 2 * min(way.mentor_count, 5) }

fn describe(way: Way) -> Text {
  path = if way.via.is_empty() { "Directly" } else { "By way of {way.via.join(", ")}" }
  "{path}: {way.mentor_count.with_noun("mentor", "mentors")}"
}

// A long way shows only its first and last stations. Only a job is drawn as a station.
view Stations(via: [Text]) {
  if via.is_empty() {
    <span class="aside">"Direct move"</span>
  } else if via.size <= most_stations {
    for at, name in via key at { <span class="station">{name}</span> }
  } else {
    <span class="station">{via[0]}</span>
    <span class="aside">"{via.size - 2} more"</span>
    <span class="station">{via[via.size - 1]}</span>
  }
}
