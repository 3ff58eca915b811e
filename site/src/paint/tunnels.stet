// What the player has dug, and the vents that it leads to.
import browser
import ../rules/geyser { Geyser }
import ../rules/ground { Ground }
import ../rules/plan { Plan, Slot, slots }
import ./brush { Pen, disc, lettering, line, shape, tag }
import ./colors
import ./layout { Point, center, surface }

pub const bore = 26.0
const hollow = "#241a1c"

pub fn paint(pen: Pen, plan: Plan) {
  for geyser in Geyser.all {
    vent = center(plan.ground.vents.at(geyser))
    line(pen, [vent, Point(vent.x, surface + 6.0)], bore + 10.0, colors.bright(geyser))
  }

  for slot in slots {
    owner = plan.ground.vent_at(plan.tip(slot))
    lining = if owner is some(geyser) { colors.bright(geyser) } else { "#d8c3a0" }
    line(pen, course(plan, slot), bore + 10.0, lining)
    line(pen, course(plan, slot), bore, hollow)
  }

  for geyser in Geyser.all {
    vent = center(plan.ground.vents.at(geyser))
    line(pen, [vent, Point(vent.x, surface + 6.0)], bore, hollow)
  }
}

// The line down the middle of a route, from the spring to its end or to the surface.
pub fn course(plan: Plan, slot: Slot) -> List<Point> {
  var points = [center(plan.ground.spring)] + plan.routes[slot].map(square => center(square))
  if plan.is_finished(slot) { points.push(Point(center(plan.tip(slot)).x, surface + 6.0)) }
  points
}

table cone_height(geyser: Geyser) -> F64 {
  :small => 22.0
  :big   => 34.0
}

pub fn mouth(ground: Ground, geyser: Geyser) -> Point {
  Point(center(ground.vents.at(geyser)).x, surface - cone_height(geyser))
}

// The spring and the cones cover the ends of the channels, so they're painted after the water.
pub fn paint_ends(pen: Pen, ground: Ground) {
  spring = center(ground.spring)
  disc(pen, spring, 32.0, "#d8eef5")
  disc(pen, spring, 29.0, "#1f6fc0")
  lettering(pen, "Spring", spring, 15.0, "#ffffff")
  for geyser in Geyser.all { paint_cone(pen, mouth(ground, geyser), geyser) }
}

fn paint_cone(pen: Pen, top: Point, geyser: Geyser) {
  tall = cone_height(geyser)
  terraces = [(0.4, 0.0), (0.62, 0.4), (1.1, 0.48), (1.3, 0.76), (1.9, 0.84), (2.3, 1.16)]
  right = terraces.map(((x, y)) => top.plus(x * tall, y * tall))
  left = terraces.map(((x, y)) => top.plus(-x * tall, y * tall))
  shape(pen, right + left.reversed(), "#f2e6cb")
  shape(pen, right + [top.plus(0.7 * tall, 1.16 * tall), top.plus(0.15 * tall, 0.0)], "#d6c29c")
  line(pen, [left[0], right[0]], 4.0, "#b98f5c")
  tag(pen, geyser.title, Point(top.x, surface), "#ffffff", colors.deep(geyser))
}
