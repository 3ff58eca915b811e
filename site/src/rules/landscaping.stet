// The changes that a player can make to a park of their own.
import ./geyser { Geyser }
import ./ground { Square }
import ./plan { Plan }
import ./promise { Round }
import ./steps

pub type Rock = magma | granite

// Puts a rock on a square, or takes it away if it's there already. A route that ran through that
// square now stops short of it. The spring and the vents can't be covered.
pub fn toggle_rock(plan: Plan, rock: Rock, square: Square) -> Plan {
  if square == plan.ground.spring or plan.ground.vent_at(square) is not none { return plan }

  var ground = copy plan.ground
  ground.magma.retain(other => other != square)
  ground.granite.retain(other => other != square)
  match rock {
    :magma => if not plan.ground.magma.has(square) { ground.magma.push(square) }
    :granite => if not plan.ground.granite.has(square) { ground.granite.push(square) }
  }

  steps.to_plan(ground, steps.of_plan(plan))
}

pub fn swap_beat(round: Round, beat: Size) -> Round {
  List.filled_by(round.size, i => if i == beat { round[i].neighbor() } else { round[i] })
}

pub fn lengthen(round: Round) -> Round { Round.of(round + [Geyser.small]) else round }

pub fn shorten(round: Round) -> Round { Round.of(round[..round.size - 1]) else round }
