// The canvas that records the day.
import browser
import ../paint/brush
import ../paint/chart { Strip }
import ../state/game
import ../state/playback

pub view StripChart() {
  live names = game.trial.seen_by(playback.minute).map(geyser => geyser.title).join(", ")

  <canvas
    id="chart"
    role="img"
    aria-label="Strip chart. Seen since the warm-up: {if @names.is_empty() { "nothing" } else { @names }}."
    on.mount={await animate(element)}
  ></canvas>
}

fn animate(canvas: HTMLCanvasElement) {
  pen = canvas.get_context("2d") else return
  loop {
    _ = await Window.next_frame()
    strip = Strip { width: F64(max(canvas.client_width, 200)), now: playback.minute }
    brush.fit(pen, strip.width, chart.height)
    chart.paint(pen, strip, game.trial)
  }
}
