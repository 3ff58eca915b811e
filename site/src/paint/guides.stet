// Marks that show the player where to dig.
import browser
import ../rules/sketch { Mark }
import ../rules/ground { Square }
import ../rules/plan { slots }
import ../rules/trial { Setup }
import ./brush { Pen, disc, fraction, line, ring, tag }
import ./layout { Point, center, square_size }

const chalk = "#fff6dc"
const faint_chalk = "#fff6dc70"

// Pulses where the next drag could begin, and at each promised vent that's still waiting.
pub fn paint_invitations(pen: Pen, setup: Setup, seconds: F64) {
  plan = setup.plan
  waiting = setup.waiting_geysers()
  for geyser in waiting {
    pulse(pen, center(plan.ground.vents.at(geyser)), 18.0, seconds)
  }

  loose = slots.filter(slot => not plan.is_finished(slot) and not plan.routes[slot].is_empty())
  for slot in loose {
    disc(pen, center(plan.tip(slot)), 8.0, chalk)
    pulse(pen, center(plan.tip(slot)), 18.0, seconds)
  }

  if loose.is_empty() and waiting.first() is some(geyser) {
    spring = center(plan.ground.spring)
    pulse(pen, spring, 32.0, seconds)
    below = Point(max(spring.x, 230.0), spring.y + 38.0)
    tag(pen, "Drag from the spring to {geyser.title}", below, "#33262a", chalk)
  }
}

fn pulse(pen: Pen, at: Point, radius: F64, seconds: F64) {
  spread = fraction(seconds * 0.7 + 0.3)
  ring(pen, at, radius + 16.0 * spread, 3.0, "rgb(255 246 220 / {1.0 - spread})")
}

// The old course of a route that's being redrawn, which the spade can rejoin.
pub fn paint_old_course(pen: Pen, squares: [Square]) {
  line(pen, squares.map(square => center(square)), 26.0, "#fff6dc45")
}

// The chalk's arrows are between the squares, and its rings go round the embers.
pub fn paint_chalk(pen: Pen, marks: [Mark], struck_out: [Square]) {
  for mark in marks {
    if mark.is_new_square { paint_chalk_ring(pen, center(mark.to)) }
  }

  for mark in marks {
    paint_arrow(
      pen,
      center(mark.from),
      center(mark.to),
      if mark.is_new_step { chalk } else { faint_chalk },
    )
  }

  for square in struck_out {
    at = center(square).plus(0.0, 18.0)
    line(pen, [at.plus(-7.0, -7.0), at.plus(7.0, 7.0)], 4.0, chalk)
    line(pen, [at.plus(-7.0, 7.0), at.plus(7.0, -7.0)], 4.0, chalk)
  }
}

fn paint_chalk_ring(pen: Pen, at: Point) {
  pen.set_line_dash([6.0, 8.0])
  ring(pen, at, 22.0, 4.0, chalk)
  pen.set_line_dash([])
}

fn paint_arrow(pen: Pen, from: Point, to: Point, color: Str) {
  (x, y) = ((to.y - from.y) / 8.0, (from.x - to.x) / 8.0)
  back = from.toward(to, 0.45)
  line(pen, [back.plus(x, y), from.toward(to, 0.56), back.plus(-x, -y)], 4.0, color)
}

pub fn paint_cursor(pen: Pen, square: Square) {
  corner = center(square).plus(-square_size / 2.0, -square_size / 2.0)
  pen.stroke_style = chalk
  pen.line_width = 2
  pen.stroke_rect(corner.x + 2.0, corner.y + 2.0, square_size - 4.0, square_size - 4.0)
}
