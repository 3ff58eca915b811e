// The search for one short detour that keeps the promise. It tries every one.
import ./channel { Embers }
import ./geyser { Geyser }
import ./ground { Square }
import ./plan { Plan, Slot }
import ./survey { Survey }

pub const longest_detour = 6

// `plan` is the whole plan, with the detour dug in that geyser's channel.
pub data Detour { geyser: Geyser, plan: Plan }

// Gives a winning detour with the fewest squares, if there is one.
pub fn shortest(survey: Survey, plan: Plan) -> Detour? {
  // The other route stays, whether or not it's finished.
  claim every slot: Slot {
    if result is some(found) and not plan.leads_to(slot, found.geyser) {
      found.plan.routes[slot] == plan.routes[slot]
    }
  }

  for size in 0..=longest_detour {
    for geyser in Geyser.all {
      slot = plan.slot_of(geyser) else continue
      route = plan.routes[slot]
      neighbors = plan.embers_along(geyser.neighbor())
      for kept in 0..route.size {
        fork = Fork { geyser, route, kept, other: plan.routes[1 - slot], neighbors }
        if fork.explore(survey, [], size) is some(found) {
          return Detour { geyser, plan: plan.with_route(slot, found) }
        }
      }
    }
  }

  none
}

// A place to leave a geyser's route, after its first `kept` squares. `other` is the route that
// stays, and `neighbors` is the channel that it makes, if it's finished.
data Fork { geyser: Geyser, route: [Square], kept: Size, other: [Square], neighbors: [Embers] }

// Tries each detour of that size that begins with `dug`, and gives the first route that wins.
fn Fork.explore(self, survey: Survey, dug: [Square], size: Int) -> List<Square>? {
  before = @route[..@kept]
  tip = dug.last() else before.last() else survey.ground.spring
  if dug.size == size { return @rejoin(survey, dug, tip) }

  for next in survey.ways_from(tip) {
    if survey.ground.vent_at(next) is not none { continue }
    if dug.has(next) or before.has(next) or @other.has(next) { continue }
    if @explore(survey, dug + [next], size) is some(found) { return found }
  }

  none
}

// A detour may use squares of the stretch that it replaces, but none beyond where it rejoins.
fn Fork.rejoin(self, survey: Survey, dug: [Square], tip: Square) -> List<Square>? {
  for joint in reverse @kept..@route.size {
    if dug.has(@route[joint]) { break }
    if not @route[joint].touches(tip) { continue }
    whole = @route[..@kept] + dug + @route[joint..]
    if survey.wins(@geyser, survey.embers_along(whole), @neighbors) { return whole }
  }

  none
}
