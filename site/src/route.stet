// The steps of one move, drawn as stations on a line.
import ../../share/stops { Stop }

pub view Route(stops: [Stop]) {
  <div class="frame">
    <ol class="route" aria-label="Route">
      for at, stop in stops key at {
        <li><b>{stop.name}</b> " " <small>{stop.years()}</small></li>
      }
    </ol>
  </div>
}

pub fn steps_text(steps: Int) -> Text { steps.with_noun("step", "steps") }
