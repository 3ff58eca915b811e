// The canvas that the player digs in.
import browser
import ../paint/brush { Pen }
import ../paint/earth
import ../paint/guides
import ../paint/landscape
import ../paint/layout
import ../paint/tunnels
import ../state/game
import ../state/spade

pub view Cutaway() {
  <canvas
    id="cutaway"
    role="img"
    aria-label="The ground"
    on.mount={await animate(element)}
    on.pointerdown={spade.press(event)}
    on.pointermove={spade.move(event)}
    on.pointerup={spade.release(event)}
    on.pointercancel={spade.interrupt(event)}
    on.pointerleave={spade.hide_cursor()}
  ></canvas>
}

fn animate(canvas: HTMLCanvasElement) {
  pen = canvas.get_context("2d") else return
  loop {
    now = await Window.next_frame()
    is_still = Window.matches_media("(prefers-reduced-motion: reduce)")
    paint(pen, if is_still { 0.0 } else { now / 1000.0 })
  }
}

fn paint(pen: Pen, seconds: F64) {
  plan = game.setup.plan
  brush.fit(pen, layout.width, layout.height)
  landscape.paint(pen, 0.0, seconds)
  earth.paint(pen, plan.ground, seconds)
  if game.digging is some(stroke) { guides.paint_old_course(pen, stroke.tail) }
  tunnels.paint(pen, plan)
  earth.paint_embers(pen, plan.ground)
  tunnels.paint_ends(pen, plan.ground)
  guides.paint_invitations(pen, plan, seconds)
  if spade.cursor is some(square) { guides.paint_cursor(pen, square) }
}
