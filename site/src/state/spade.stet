// Turns what the player does on the cutaway into strokes.
import widgets/toasts
import ../paint/layout { Point }
import ../rules/geyser { Geyser }
import ../rules/ground { Rock, Square }
import ./game
import ./hints

pub var cursor: Square? = none

// A pointer that's pressed, and where it last was in the window.
data Grip { pointer: Int, x: F64, y: F64 }

fn Grip.new(event: PointerEvent) -> Grip {
  Grip { pointer: event.id, x: event.client_x, y: event.client_y }
}

// The pointer that began the stroke. A second finger mustn't move or end it.
var grip: Grip? = none

// A press counts until it's let go, even if it put down a rock or its stroke was dropped.
pub live is_down = @grip is not none or game.digging is not none

var chosen_rock: Rock? = none
pub live rock_in_hand = if game.park == :your_own { @chosen_rock } else { none }

pub fn choose(rock: Rock?) { @chosen_rock = rock }

pub fn press(event: PointerEvent) {
  if event.button != 0 or (@grip is not none and not has_grip(event)) { return }
  game.finish_stroke()
  @grip = Grip(event)
  if layout.square_at(point_under(event)) is some(square) {
    lower(square)
  } else if @rock_in_hand is none {
    say_where_to_drag()
  }
}

pub fn move(event: PointerEvent) {
  if not event.touch { @cursor = layout.square_at(point_under(event)) }

  // A pointer that's still is also heard to move when the page scrolls under it.
  if has_grip(event) and @grip != Grip(event) {
    @grip = Grip(event)
    drag_to(layout.nearest_square(point_under(event)))
  }
}

pub fn release(event: PointerEvent) {
  if not has_grip(event) { return }
  @grip = none
  lift()
}

pub fn interrupt(event: PointerEvent) {
  if not has_grip(event) { return }
  @grip = none
  game.cancel_stroke()
}

fn has_grip(event: PointerEvent) -> Bool { @grip?.pointer == event.id }

pub fn hide_cursor() { @cursor = none }

pub fn press_key(event: KeyEvent) {
  if event.ctrl or event.meta or event.alt { return }
  here = game.digging?.spade() else @cursor else game.setup.plan.ground.spring
  match event.key {
    "ArrowLeft" => walk_to(here.moved(-1, 0) else here)
    "ArrowRight" => walk_to(here.moved(1, 0) else here)
    "ArrowUp" => walk_to(here.moved(0, -1) else here)
    "ArrowDown" => walk_to(here.moved(0, 1) else here)
    " " | "Enter" => if not event.repeat { lower_or_lift(here) }
    else => return
  }

  event.prevent_default()
}

fn walk_to(square: Square) {
  // A key's step sets off from the spade, even if the one before it was refused.
  if game.digging?.spade() is some(here) { drag_to(here) }
  drag_to(square)
  @cursor = game.digging?.spade() else square
}

fn drag_to(square: Square) { game.continue_stroke(square, hints.chalk) }

fn lower_or_lift(square: Square) {
  @cursor = square
  if game.digging is none { lower(square) } else { lift() }
}

// Losing the focus ends a stroke, since the key or button that would end it may never be heard.
pub fn put_away() {
  @grip = none
  hide_cursor()
  game.finish_stroke()
}

fn point_under(event: PointerEvent) -> Point {
  scale = layout.width / event.width
  Point(event.x * scale, event.y * scale)
}

fn lower(square: Square) {
  if @rock_in_hand is some(rock) {
    game.toggle_rock(rock, square)
  } else if not game.begin_stroke(square) {
    say_where_to_drag()
  }
}

fn lift() {
  if game.digging is some(stroke) and stroke.held is none { say_where_to_drag() }
  game.finish_stroke()
}

// This follows a press that dug nothing, and isn't repeated while it's showing.
action say_where_to_drag() {
  skip if running

  if Geyser.all.all(geyser => game.setup.plan.is_connected(geyser)) {
    toasts.show("Both channels are dug. Drag from any part of one to change its course.")
  } else if game.setup.waiting_geysers().is_empty() {
    toasts.show("Drag from any part of a channel to change its course.")
  } else {
    toasts.show("Drag from the spring, or from a channel, up to a geyser.")
  }

  await sleep(5s)
}
