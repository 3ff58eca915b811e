// The search for whole new channels. There are far too many to try, so it can miss a plan. Its
// effort is counted in steps and not in time, so that it always comes to the same answer.
import ./channel { Embers }
import ./geyser { Geyser }
import ./ground { Square, all_squares }
import ./plan { Plan }
import ./survey { Survey }

const most_trails = 40_000
const most_pairs = 100_000
const most_untanglings = 12

// Keeps that geyser's finished channel, and replaces the other route.
pub fn keeping(survey: Survey, plan: Plan, geyser: Geyser) -> Plan? {
  slot = try plan.slot_of(geyser)
  plan.with_route(1 - slot, try partner_for(survey, geyser, plan.routes[slot]))
}

// This doesn't depend on what has been dug.
pub fn afresh(survey: Survey) -> Plan? {
  (small, big) = (courses(survey, :small, []), courses(survey, :big, []))
  var tangled = List<(Int, Int)>()
  for (i, j) in earliest_pairs(small.size, big.size) {
    if not survey.wins(:small, small[i].embers, big[j].embers) { continue }
    if not small[i].route.any(square => big[j].route.has(square)) {
      return plan_of(survey, small[i].route, big[j].route)
    }

    if tangled.size < most_untanglings { tangled.push((i, j)) }
  }

  // These pairs would do if they didn't cross, so another course for one of the two may do.
  for (i, j) in tangled {
    (pip, thunder) = (small[i].route, big[j].route)
    if partner_for(survey, :small, pip) is some(route) { return plan_of(survey, pip, route) }
    if partner_for(survey, :big, thunder) is some(route) { return plan_of(survey, route, thunder) }
  }

  none
}

// Pairs of positions in two lists, in order of their sum, so that short channels are tried first.
fn earliest_pairs(firsts: Size, seconds: Size) -> List<(Int, Int)> {
  var pairs = List<(Int, Int)>()
  for sum in 0..firsts + seconds {
    if pairs.size >= most_pairs { break }
    for i in max(0, sum - seconds + 1)..min(sum + 1, firsts) { pairs.push((i, sum - i)) }
  }

  pairs
}

fn plan_of(survey: Survey, small: [Square], big: [Square]) -> Plan {
  Plan(survey.ground).with_route(0, small).with_route(1, big)
}

// A route for the geyser's neighbor that keeps clear of the geyser's own, and keeps the promise.
fn partner_for(survey: Survey, geyser: Geyser, route: [Square]) -> List<Square>? {
  own = survey.embers_along(route)
  choices = courses(survey, geyser.neighbor(), route)
  choices.first_where(course => survey.wins(geyser, own, course.embers))?.route
}

data Course { route: List<Square>, embers: List<Embers> }

// The start of a route. `lean` is greater the further it has kept to its geyser's side.
data Trail { route: List<Square>, embers: Int, lean: Int }

// Routes to a geyser, with the shortest first. A channel's pace comes mostly from its length and
// its embers, so there's one route for each pair of those. A geyser that isn't promised gets no
// channel.
fn courses(survey: Survey, geyser: Geyser, avoided: [Square]) -> List<Course> {
  if not survey.round.has(geyser) { return [Course { route: [], embers: [] }] }

  vent = survey.ground.vents.at(geyser)
  var found = List<Course>(), explored = 0
  var trails: List<Trail> = [Trail { route: [], embers: 0, lean: 0 }]
  while not trails.is_empty() and explored < most_trails {
    explored += trails.size
    trails = one_square_longer(survey, geyser, trails, avoided)
    for trail in trails {
      if trail.route.last() != vent { continue }
      found.push(Course { route: trail.route, embers: survey.embers_along(trail.route) })
    }
  }

  found
}

// Of the trails that come to the same square with the same embers, the one that leans furthest goes
// on, since it leaves the most room for the other channel.
fn one_square_longer(
  survey: Survey,
  geyser: Geyser,
  trails: [Trail],
  avoided: [Square],
) -> List<Trail> {
  vents = survey.ground.vents
  outward = vents.at(geyser).column - vents.at(geyser.neighbor()).column
  var best = Map<Int, Trail>()
  for trail in trails {
    for next in survey.ways_from(trail.route.last() else survey.ground.spring) {
      embers = trail.embers + survey.embers_at(next)
      lean = trail.lean + outward * next.column
      key = embers * all_squares.size + next.number()
      if best.get(key) is some(rival) and rival.lean >= lean { continue }
      if trail.route.has(next) or avoided.has(next) { continue }
      best[key] = Trail { route: trail.route + [next], embers, lean }
    }
  }

  best.values()
}
