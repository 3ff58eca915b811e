// Whether rock leaves any way at all from the spring to a geyser.
import ./geyser { Geyser }
import ./ground { Ground, Square, all_squares }

// A way through the other geyser's vent doesn't count, since a channel would stop there.
pub fn is_walled_off(ground: Ground, geyser: Geyser) -> Bool {
  var reached: List<Square> = [ground.spring]
  while all_squares.first_where(square => is_next(ground, reached, square)) is some(square) {
    reached.push(square)
  }

  not reached.has(ground.vents.at(geyser))
}

fn is_next(ground: Ground, reached: [Square], square: Square) -> Bool {
  not reached.has(square)
    and ground.is_diggable(square)
    and reached.any(from => square.touches(from) and ground.vent_at(from) is none)
}
