// A park, with what a search needs to know about each square worked out in advance.
import ./basin { Flow }
import ./channel { Embers }
import ./geyser { Geyser }
import ./ground { Ground, Square, all_squares }
import ./promise { Round }
import ./rehearsal
import ./trial { Setup }

pub type Survey {
  pub readonly ground: Ground,
  flow: Flow,
  pub readonly round: Round,
  embers: List<Embers>,
  ways: List<List<Square>>,
}

pub fn Survey.new(setup: Setup) -> Survey {
  ground = setup.plan.ground
  Survey {
    ground,
    flow: setup.flow,
    round: setup.round,
    embers: all_squares.map(square => ground.embers(square)),
    ways: all_squares.map(square => ways_on(ground, square)),
  }
}

fn ways_on(ground: Ground, from: Square) -> List<Square> {
  if ground.vent_at(from) is not none { return [] }
  all_squares.filter(square => square.touches(from) and ground.is_diggable(square))
}

// The squares that a route could go to next, if nothing else were dug.
pub fn Survey.ways_from(self, square: Square) -> [Square] { @ways[square.number()] }

pub fn Survey.embers_at(self, square: Square) -> Embers { @embers[square.number()] }

pub fn Survey.embers_along(self, route: [Square]) -> List<Embers> {
  route.map(square => @embers_at(square))
}

// Whether the promise is kept if that geyser has the first channel, and its neighbor the second.
pub fn Survey.wins(self, geyser: Geyser, own: [Embers], neighbors: [Embers]) -> Bool {
  match geyser {
    :small => rehearsal.keeps_promise(@flow, @round, own, neighbors)
    :big => rehearsal.keeps_promise(@flow, @round, neighbors, own)
  }
}
