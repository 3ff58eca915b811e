// The changes that a player can make to a park of their own.
import ./geyser { Geyser }
import ./ground { Rock, Square }
import ./plan { Plan }
import ./promise { Round }

// Puts a rock on a square, or takes it away if it's there already. A route that ran through that
// square now stops short of it. The spring and the vents can't be covered.
pub fn toggle_rock(plan: Plan, rock: Rock, square: Square) -> Plan {
  var changed = copy plan
  changed.set_rock(square, if plan.ground.rock_at(square) == rock { none } else { rock })
  changed
}

pub fn swap_turn(round: Round, turn: Size) -> Round {
  List.filled_by(round.size, i => if i == turn { round[i].neighbor() } else { round[i] })
}

pub fn lengthen(round: Round) -> Round { Round.of(round + [Geyser.small]) else round }

pub fn shorten(round: Round) -> Round { Round.of(round[..round.size - 1]) else round }
