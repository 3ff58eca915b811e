// The canvas that the player digs in.
import browser
import ../paint/brush { Pen }
import ../paint/earth
import ../paint/landscape
import ../paint/layout
import ../state/game

pub view Cutaway() {
  <canvas
    id="cutaway"
    role="img"
    aria-label="The ground"
    on.mount={await animate(element)}
  ></canvas>
}

fn animate(canvas: HTMLCanvasElement) {
  pen = canvas.get_context("2d") else return
  loop {
    now = await Window.next_frame()
    is_still = Window.matches_media("(prefers-reduced-motion: reduce)")
    paint(pen, if is_still { 0.0 } else { now / 1000.0 })
  }
}

fn paint(pen: Pen, seconds: F64) {
  brush.fit(pen, layout.width, layout.height)
  landscape.paint(pen, 0.0, seconds)
  earth.paint(pen, game.setup.plan.ground, seconds)
}
