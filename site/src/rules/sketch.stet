// What the ranger's chalk shows, beside what has been dug so far.
import ./geyser { Geyser }
import ./ground { Square }
import ./plan { Plan, slots }

// One step of a chalked route. A shortcut has a new step, but may have no new square.
pub data Mark { from: Square, to: Square, is_new_step: Bool, is_new_square: Bool }

pub fn marks(chalk: Plan, dug: Plan) -> List<Mark> {
  var found = List<Mark>()
  for slot in slots {
    route = chalk.routes[slot]
    so_far = [dug.ground.spring][..] + attempt_at(route, dug)
    for i, to in route {
      from = if i == 0 { chalk.ground.spring } else { route[i - 1] }
      is_new_step = so_far.find(to).map(at => so_far[at - 1]) != from
      found.push(Mark { from, to, is_new_step, is_new_square: not so_far.has(to) })
    }
  }

  found
}

// The player's channel to the same vent, or else an unfinished route that sets off the same way.
fn attempt_at(route: [Square], dug: Plan) -> List<Square> {
  slot = slots.first_where(it => dug.routes[it].last() == route.last())
    else slots.first_where(
      it => not dug.is_finished(it) and dug.routes[it].first() == route.first()
    )
    else return []
  dug.routes[slot]
}

// The squares of any channel whose geyser the chalk leaves without one.
pub fn struck_out(chalk: Plan, dug: Plan) -> List<Square> {
  Geyser.all.filter(it => not chalk.is_connected(it)).flat_map(it => dug.route_to(it))
}
