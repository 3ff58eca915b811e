// The figures for each geyser.
import ../rules/channel { barrels_per_square }
import ../rules/geyser { Geyser }
import ../rules/trial { pace_alone }
import ../state/game

pub view GeyserCard(geyser: Geyser) {
  live squares = game.setup.plan.embers_along(geyser)
  live pace = pace_alone(game.setup.flow, @squares)

  <section class="panel geyser for-{geyser.name}">
    <h2>{geyser.title}</h2>
    if @squares.is_empty() {
      <p>"No channel reaches it yet."</p>
    } else {
      <dl>
        <dt>"Holds"</dt><dd>"{@squares.size * barrels_per_square} barrels"</dd>
        <dt>"Passes"</dt><dd>{@squares.sum(it => Int(it)).with_noun("ember", "embers")}</dd>
        <dt>"Pace alone"</dt>
        <dd>
          if @pace is some(minutes) { "{minutes} min" } else { "too cold" }
        </dd>
      </dl>
    }
  </section>
}
