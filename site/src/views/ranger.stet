// The ranger's promise, and how it's going.
import ../rules/day { clock_time, day_minutes, warm_up_minutes }
import ../rules/parks
import ../rules/promise { rounds_needed }
import ../rules/report { Report }
import ../state/game
import ../state/playback
import ./hint { Hint }
import ./workshop { RoundEditor, Tools }

pub view Sign() {
  <section class="sign">
    <p class="eyebrow">"The ranger’s promise"</p>
    <h2>{report.describe(game.setup.round)}</h2>
    <div class="round">
      if game.park == :your_own {
        <RoundEditor/>
      } else {
        for i, geyser in game.setup.round key i { <span class="bead for-{geyser.name}"></span> }
        <span>"and repeat"</span>
      }
    </div>
    <p>
      "Judged on order alone, from {clock_time(warm_up_minutes)} to {clock_time(day_minutes)}, "
      "after a {warm_up_minutes / 60}-hour warm-up. It takes at least {rounds_needed} rounds."
    </p>
    if game.park == :your_own { <Tools/> }
  </section>
}

pub view RangerReport() {
  live said = Report(game.trial, playback.minute)

  <section class="panel report mood-{@said.mood.name}">
    <div role="status">
      <h2>{@said.headline}</h2>
      <p>{@said.detail}</p>
    </div>
    if @said.mood == :good and game.park.next() is some(next) {
      <button class="primary" on.click={game.open(next)}>"Next park"</button>
    } else {
      <p class="tip">{parks.ranger_tip(game.park, game.setup.plan.is_connected(:small))}</p>
    }
    <Hint/>
  </section>
}
