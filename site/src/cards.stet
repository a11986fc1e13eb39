// The cards that open and close a climb.
import ./game

pub view Title() {
  <section class="panel story">
    <h1>"Dancing " <small>"at the"</small> " Vent"</h1>
    <p>
      "You're a yeti crab, and your dinner grows on your arms. Climb the chimney, and show off your colors at the top."
    </p>
    <Instructions/>
    <button class="primary" autofocus on.click={game.start()}>"Start climbing"</button>
  </section>
}

view Instructions() {
  <ul class="instructions">
    <li>
      <b>"Scuttle"</b>
      " from ledge to ledge"
      <span class="for-keys">" with the arrow keys or WASD"</span> "."
    </li>
    <li>
      <b>"Wave"</b>
      " in the plume's colored fringe. Press and hold where you want to reach"
      <span class="for-keys">", or hold Space"</span>
      ". The black smoke scorches."
    </li>
    <li>
      <b>"Grip"</b> <span class="for-keys">" with Shift"</span>
      ", or rest, before the waving tips you off."
    </li>
    <li>
      <b>"Eat"</b> <span class="for-keys">" with E"</span> " for energy, but save some to show."
    </li>
  </ul>
}
