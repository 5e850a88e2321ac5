// The first screen, where a member looks for a mentor.
import ./layout { Shell }

view FindScreen() at "/" in Shell {
  <title>"Find a mentor"</title>
  <h1>"What move are you thinking about?"</h1>
}
