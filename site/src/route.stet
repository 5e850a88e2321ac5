// The steps of one move, drawn as stations on a line.
import ../../share/stops { Stop }

pub view Route(stops: [Stop]) {
  <div class="frame" style.font-size="{max(stops.size, 4)}rem">
    <ol class="route" aria-label="Route">
      for at, stop in stops key at {
        <li><b>{stop.name}</b> " " <small>{stop.years()}</small></li>
      }
    </ol>
  </div>
}

pub fn steps_text(steps: Int) -> Text { steps.with_noun("step", "steps") }

// The first job isn't part of the way, so this counts from the second. A direct move has no length.
pub fn length_text(stops: [Stop]) -> Text? {
  if stops.size < 3 { return none }
  years = stops[stops.size - 1].since - stops[1].since
  "The way took {if years == 0 { "under a year" } else { years.with_noun("year", "years") }}."
}
