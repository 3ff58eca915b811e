// The canvas that the player digs in.
import browser
import ../paint/brush { Pen }
import ../paint/crowd
import ../paint/guides
import ../paint/layout
import ../paint/scene
import ../rules/ground { Square }
import ../rules/plan { Plan }
import ../rules/report
import ../state/game
import ../state/hints
import ../state/playback
import ../state/spade

pub view Cutaway() {
  <canvas
    id="cutaway"
    role="application"
    tabindex="0"
    aria-label="The ground. Move with the arrow keys, and press Space to start or stop digging."
    on.mount={await animate(element)}
    on.pointerdown={spade.press(event)}
    on.pointermove={spade.move(event)}
    on.pointerup={spade.release(event)}
    on.pointercancel={spade.interrupt(event)}
    on.pointerleave={spade.hide_cursor()}
    on.keydown={spade.press_key(event)}
    on.blur={spade.put_away()}
  ></canvas>
  <p id="whereabouts" class="sr-only" role="status">
    if spade.cursor is some(square) {
      doing = if game.digging is none { "Standing" } else { "Digging" }
      "{doing} at column {square.column + 1}, depth {square.row + 1}: {contents(game.setup.plan, square)}"
      if hints.marks.any(mark => mark.to == square and mark.is_new_square) { ", chalked to dig" }
    }
  </p>
}

fn contents(plan: Plan, square: Square) -> Text {
  if square == plan.ground.spring { return "the spring" }
  if plan.ground.magma.has(square) { return "magma" }
  if plan.ground.granite.has(square) { return "granite" }
  if plan.ground.vent_at(square) is some(geyser) { return "{geyser.title}’s vent" }
  kind = if plan.slot_at(square) is none { "earth" } else { "channel" }
  "{kind}, {plan.ground.embers(square).with_noun("ember", "embers")}"
}

fn animate(canvas: HTMLCanvasElement) {
  pen = canvas.get_context("2d") else return
  loop {
    now = await Window.next_frame()
    paint(pen, if playback.prefers_stillness() { 0.0 } else { now / 1000.0 })
  }
}

fn paint(pen: Pen, seconds: F64) {
  plan = game.setup.plan
  standing = report.standing(game.trial, playback.minute)
  brush.fit(pen, layout.width, layout.height)
  scene.paint_backdrop(pen, plan.ground, playback.playhead, seconds)
  if standing == :kept { crowd.paint_rainbow(pen, plan.ground) }
  if game.digging is some(stroke) { guides.paint_old_course(pen, stroke.tail) }
  scene.paint_plumbing(pen, plan, playback.basin, seconds)
  guides.paint_chalk(pen, hints.marks, hints.struck_out)
  scene.paint_eruptions(pen, plan.ground, game.trial.day, playback.playhead)
  crowd.paint(pen, plan.ground, standing, playback.playhead, seconds)
  guides.paint_invitations(pen, game.setup, seconds)
  if spade.cursor is some(square) { guides.paint_cursor(pen, square) }
}
