// The first screen, which lists the relays.
import ./layout { Shell }

view Home() at "/" in Shell {
  <h1>"Relays"</h1>
  <p class="empty">"There are no relays yet."</p>
}
