// A whole career, drawn to scale with a bar for each job.
import time
import ../../share/stops { Stop }

// `move` has the positions of two jobs to pick out, along with those between them.
pub view Timeline(stops: [Stop], move: (Int, Int)? = none) {
  var this_year = Int(time.date(Clock.now()).year)
  live first_year = stops.map(stop => stop.since).min() else @this_year
  live span = (stops.map(stop => end_of(stop, @this_year)).max() else @this_year + 1) - @first_year

  <ol class="timeline" aria-label="Career">
    for at, stop in stops key at {
      <li class={tone(at, move)}>
        <p><b>{stop.name}</b> " " <span class="muted">{stop.years()}</span></p>
        <div class="track">
          <div
            class="bar"
            style.margin-inline-start="{(stop.since - @first_year) * 100 / @span}%"
            style.width="{(end_of(stop, @this_year) - stop.since) * 100 / @span}%"
          ></div>
        </div>
      </li>
    }
  </ol>
}

// A job is drawn at least a year long, so that a short one can be seen.
fn end_of(stop: Stop, this_year: Int) -> Int { max(stop.until else this_year, stop.since + 1) }

fn tone(at: Int, move: (Int, Int)?) -> Literal {
  (start, end) = move else return "job"
  if at == start { return "origin" }
  if at == end { return "goal" }
  if start < at < end { "between" } else { "outside" }
}
