import random
import ./basin { Basin }
import ./day { Day }
import ./helpers { setup_with, square }
import ./parks { Park }
import ./plan { Slot, slots }
import ./steps
import ./trial { Setup, Trial }
import ./promise

fn detour_in(setup: Setup) -> Detour? { shortest(Survey(setup), setup.plan) }

fn routes_after_detour(park: Park, routes: [Text]) -> List<Text>? {
  steps.of_plan((try detour_in(setup_with(park, routes))).plan)
}

expect routes_after_detour(:opening_day, ["UUUUUULLLL", "RRURUUUURU"])
  == ["UUULLLLUUU", "RRURUUUURU"]

expect routes_after_detour(:your_own, ["LLLUUUUUU", "RRRUUUUUU"]) == ["LLLUUULURUU", "RRRUUUUUU"]
expect routes_after_detour(:three_cheers, ["LUUUUUU", "URUUUUURRRRR"]) is none

test "one square is enough for two channels that fill most of the ground" {
  setup = setup_with(:your_own, [
    "LLLLLLLURRRRRRRULLLLLLLUURRRRRRRULLLLLLLURRRR",
    "RRRRRRRULLLLLLURRRRRRUULLLLLLURRRRRRULLLL",
  ])
  found = detour_in(setup) else panic("there's no detour")
  expect found.geyser == :big and found.plan.routes[0] == setup.plan.routes[0]
  expect found.plan.routes[1].size == 31
  expect found.plan.routes[1].filter(it => not setup.plan.routes[1].has(it)) == [square(9, 3)]
}

// A slow model, which digs every detour by the rules of a plan and runs its whole day.
fn has_winning_detour(setup: Setup, size: Int) -> Bool {
  slots.any(slot => {
    route = setup.plan.routes[slot]
    setup.plan.is_finished(slot) and List.filled_by(route.size, i => i).any(kept => {
      var cut = copy setup
      cut.plan.cut_back(slot, kept)
      can_go_on(cut, slot, size, route[kept..])
    })
  })
}

fn can_go_on(setup: Setup, slot: Slot, squares_left: Int, rest: [Square]) -> Bool {
  if squares_left == 0 {
    return List.filled_by(rest.size, i => i).any(joint => {
      var plan = copy setup.plan
      for next in rest[joint..] {
        if not plan.dig(slot, next) { return false }
      }

      day = Day(Basin(setup.flow, plan.embers_along(:small), plan.embers_along(:big)))
      promise.judge(setup.round, day.order_after_warm_up()) == :kept
    })
  }

  [(0, 1), (1, 0), (0, -1), (-1, 0)].any(((right, down)) => {
    next = setup.plan.tip(slot).moved(right, down) else return false
    var longer = copy setup
    longer.plan.dig(slot, next) and can_go_on(longer, slot, squares_left - 1, rest)
  })
}

// The number of squares between the start and the end that two routes have in common.
fn size_of_change(before: [Square], after: [Square]) -> Int {
  var start = 0, end = 0
  while before[start] == after[start] { start += 1 }
  while start + end < min(before.size, after.size)
      and before[before.size - 1 - end] == after[after.size - 1 - end] {
    end += 1
  }

  after.size - start - end
}

test "the detour wins, and has as few squares as the slow model's" {
  set_time_limit(120s)
  park = each(Park.all)
  var generator = random.new(Int(park))
  for _ in 0..10 {
    setup = helpers.with_winding_channels(park.fresh_setup(), edit generator)
    if Trial(setup).verdict == :kept { continue }
    fewest = [0, 1, 2, 3, 4, 5, 6].first_where(size => has_winning_detour(setup, size))
    found = detour_in(setup)
    expect (found is none) == (fewest is none)

    Detour { geyser, plan } = found else continue
    expect Trial(Setup { ..setup, plan }).verdict == :kept
    expect plan.route_to(geyser.neighbor()) == setup.plan.route_to(geyser.neighbor())
    expect size_of_change(setup.plan.route_to(geyser), plan.route_to(geyser)) == fewest
  }
}

test "a route that leads nowhere stays, and the detour keeps out of it" {
  free = Setup { ..setup_with(:your_own, ["UUUUUULLL"]), round: [:small] }
  expect detour_in(free) is not none
  blocked = Setup { ..setup_with(:your_own, ["UUUUUULLL", "LLLUUUUU"]), round: [:small] }
  expect detour_in(blocked) is none
}
