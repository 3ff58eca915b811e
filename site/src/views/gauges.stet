// The figures for each geyser, and for the water as a whole.
import ../paint/water { fullness, warmth }
import ../rules/channel { Channel, barrels_per_square }
import ../rules/geyser { Geyser }
import ../rules/trial { is_too_long, pace_alone }
import ../state/game
import ../state/playback

pub view GeyserCard(geyser: Geyser) {
  live squares = game.setup.plan.embers_along(geyser)
  live pace = pace_alone(game.setup.flow, @squares)

  <section class="panel geyser for-{geyser.name}">
    <h2>{geyser.title}</h2>
    if @squares.is_empty() {
      <p>"No channel reaches it yet."</p>
    } else {
      <dl>
        <dt>"Holds"</dt><dd>"{@squares.size * barrels_per_square} barrels"</dd>
        <dt>"Passes"</dt><dd>{@squares.sum(it => Int(it)).with_noun("ember", "embers")}</dd>
        <dt>"Pace alone"</dt>
        <dd>
          if @pace is some(minutes) {
            "{minutes} min"
          } else if is_too_long(game.setup.flow, @squares) {
            "too long"
          } else {
            "too cold"
          }
        </dd>
      </dl>
      <Meters channel={playback.basin.channels.at(geyser)}/>
    }
  </section>
}

view Meters(channel: Channel) {
  <div class="meters">
    <div class="meter"><div class="water" style.width="{100.0 * fullness(channel)}%"></div></div>
    <span>"{channel.water} in it"</span>
    <div class="meter"><div class="heat" style.width="{100.0 * warmth(channel)}%"></div></div>
    <span>
      if channel.water == 0 { "dry" } else { "{channel.degrees()} °C" }
    </span>
  </div>
}

pub view Ledger() {
  basin = playback.basin

  <section class="panel ledger">
    <h2>"Every barrel accounted for"</h2>
    <dl>
      <div><dt>"entered"</dt><dd>{basin.entered.with_commas()}</dd></div>
      <div><dt>"stored"</dt><dd>{basin.stored().with_commas()}</dd></div>
      <div><dt>"erupted"</dt><dd>{basin.erupted.with_commas()}</dd></div>
      <div><dt>"overflowed"</dt><dd>{basin.overflowed.with_commas()}</dd></div>
    </dl>
    <p>"The spring gives {basin.flow.with_noun("barrel", "barrels")} a minute."</p>
  </section>
}
