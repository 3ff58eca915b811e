// The canvas that the player digs in.
import browser
import ../paint/brush { Pen }
import ../paint/guides
import ../paint/layout
import ../paint/scene
import ../state/game
import ../state/playback
import ../state/spade

pub view Cutaway() {
  <canvas
    id="cutaway"
    role="img"
    aria-label="The ground"
    on.mount={await animate(element)}
    on.pointerdown={spade.press(event)}
    on.pointermove={spade.move(event)}
    on.pointerup={spade.release(event)}
    on.pointercancel={spade.interrupt(event)}
    on.pointerleave={spade.hide_cursor()}
  ></canvas>
}

fn animate(canvas: HTMLCanvasElement) {
  pen = canvas.get_context("2d") else return
  loop {
    now = await Window.next_frame()
    paint(pen, if playback.prefers_stillness() { 0.0 } else { now / 1000.0 })
  }
}

fn paint(pen: Pen, seconds: F64) {
  plan = game.setup.plan
  brush.fit(pen, layout.width, layout.height)
  scene.paint_backdrop(pen, plan.ground, playback.playhead, seconds)
  if game.digging is some(stroke) { guides.paint_old_course(pen, stroke.tail) }
  scene.paint_plumbing(pen, plan, playback.basin, seconds)
  scene.paint_eruptions(pen, plan.ground, game.trial.day, playback.playhead)
  guides.paint_invitations(pen, plan, seconds)
  if spade.cursor is some(square) { guides.paint_cursor(pen, square) }
}
