// A puzzle in which the player digs channels, so that two geysers erupt in a promised order.
import ./views/cutaway { Cutaway }

view Page() {
  <div class="page light">
    <header class="masthead"><h1>"Plumbing for Two Geysers"</h1></header>
    <main>
      <div class="field"><Cutaway/></div>
    </main>
  </div>
}
