// Whether rock leaves any way at all from the spring to a geyser.
import ./geyser { Geyser }
import ./ground { Ground, Square, columns, rows }
import ./plan { Plan, Slot }

// No channel that could be dug there reaches the geyser.
pub spec fn is_out_of_reach(ground: Ground, geyser: Geyser) -> Bool {
  every plan: Plan { plan.ground != ground or not plan.is_connected(geyser) }
}

// A way through the other geyser's vent doesn't count, since a channel would stop there.
pub fn is_walled_off(ground: Ground, geyser: Geyser) -> Bool {
  claim if result { is_out_of_reach(ground, geyser) }

  var reached: List<Square> = [ground.spring]
  while next_square(ground, reached) is some(square) { reached.push(square) }

  prove every plan: Plan {
    if plan.ground == ground { reached.has(plan.tip(0)) and reached.has(plan.tip(1)) }
  } by {
    if plan.ground == ground {
      stays_within(plan, 0, reached, plan.routes[0].size)
      stays_within(plan, 1, reached, plan.routes[1].size)
    }
  }

  not reached.has(ground.vents.at(geyser))
}

fn next_square(ground: Ground, reached: [Square]) -> Square? {
  claim if result is none {
    every square: Square { not is_next(ground, reached, square) }
  }

  for number in 0..columns * rows {
    invariant every square: Square {
      square.number() >= number or not is_next(ground, reached, square)
    }

    square = Square { column: number % columns, row: number / columns }
    if is_next(ground, reached, square) { return square }
  }

  none
}

fn is_next(ground: Ground, reached: [Square], square: Square) -> Bool {
  not reached.has(square)
    and ground.is_diggable(square)
    and reached.any(from => square.touches(from) and ground.vent_at(from) is none)
}

// Once no square can be added, no route can leave those that were reached.
proof fn stays_within(plan: Plan, slot: Slot, reached: [Square], length: Size) {
  require reached.has(plan.ground.spring) and length <= plan.routes[slot].size
  require every square: Square { not is_next(plan.ground, reached, square) }
  claim length == 0 or reached.has(plan.routes[slot][length - 1])

  if length > 0 { stays_within(plan, slot, reached, length - 1) }
}
