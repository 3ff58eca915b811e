// The rules, in the player's words.
import widgets/dialog { Dialog }
import widgets/shortcuts
import ../rules/channel { barrels_per_square, boiling_degrees }
import ../rules/day { clock_time, warm_up_minutes }
import ../rules/promise { rounds_needed }
import ../state/commands

pub view Help(on.close) {
  <Dialog class="help" aria-label="Field guide" on.close={on.close()}>
    <h2 tabindex="-1" autofocus>"Field guide"</h2>
    <div class="columns">
      <div><HowGeysersWork/><HowToAsk/></div>
      <div><HowToDig/><shortcuts.Sheet commands={commands.commands}/></div>
    </div>
    <footer><button class="primary" on.click={on.close()}>"Back to the park"</button></footer>
  </Dialog>
}

view HowGeysersWork() {
  <p>
    <b>"Length holds water. "</b>
    "Each square of a channel holds {barrels_per_square} barrels, and it fills from the spring’s end."
  </p>
  <p>
    <b>"Embers heat it. "</b>
    "Squares near magma show one to three embers, which count once the water has filled them."
  </p>
  <p>
    <b>"Full and boiling, it erupts. "</b>
    "At {boiling_degrees} °C a full channel empties into the sky. "
    "A geyser’s “pace alone” is how often that would happen if it had the spring to itself."
  </p>
  <p>
    <b>"Then it steals the refill. "</b>
    "It takes the whole spring until it’s full again, or its neighbor erupts and steals it back."
  </p>
  <p>
    <b>"Only the order counts. "</b>
    "The visitors come at {clock_time(warm_up_minutes)}, perhaps in the middle of a round. "
    "From then on they must see at least {rounds_needed} rounds, with nothing out of turn."
  </p>
}

view HowToDig() {
  <p>
    <b>"To dig, "</b>
    "drag from the spring to a geyser, and drag backward to fill in. "
    "For a detour, drag away from the middle of a channel and rejoin it nearer the geyser."
  </p>
  <p>
    <b>"With a keyboard, "</b>
    "tab to the ground and use the arrows. Space puts the spade down, and lifts it again."
  </p>
}

view HowToAsk() {
  <p>
    <b>"Stuck? Ask the ranger, "</b>
    "or press H. A plan comes in words first, which cost nothing. "
    "“Show me” chalks it, with a ring on each square that’s still to dig. "
    "Then trace it, or press “Dig it for me”."
  </p>
  <p>
    <b>"Stars. "</b>
    "Winning with a plan that was chalked earns a half-filled silver star, “solved with help”. "
    "Any other win earns a gold one, which replaces it."
  </p>
}
