// The first screen.
import ./layout { Shell }

view ScoreboardScreen() at "/" in Shell {
  <h1>"Charging Test Day"</h1>
  <p class="empty"><a href="/teams">"See who has been entered"</a></p>
}
