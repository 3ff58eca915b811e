import random
import ./geyser { Geyser }
import ./ground { Column, Ground, Row, Square }
import ./parks { Park }
import ./plan { Plan, Slot }
import ./steps
import ./trial { Setup }

pub const test_ground = Ground.from_map("""
  .....s...B.....
  ...............
  ...............
  .*.....#.......
  .*.............
  ...............
  .......O......*
  """)

pub fn square(column: Column, row: Row) -> Square { Square { column, row } }

// These were found by a search, with a separate simulator.
pub fn solution(park: Park) -> List<Text> {
  match park {
    :opening_day => ["LLUUULLUUU", "RRURUUUURU"]
    :taking_turns => ["UULLLLUULUU", "RRUUUUUU"]
    :three_cheers => ["LUUUUUU", "URRURRRRUUUU"]
    :upstaged => ["UUUUUULLL", "RUUUUUURRRR"]
    :drought => ["LLUUUULUU", "UURRRUUUU"]
    :long_way => ["UUURRUUURRRRR", "RUURRRRRRRRRRUURUU"]
    :double_act => ["LUUUUUULL", "RUUURRUUU"]
    :your_own => ["UULLLULUUUR", "RRRUUUUUU"]
  }
}

pub fn setup_with(park: Park, routes: [Text]) -> Setup {
  fresh = park.fresh_setup()
  Setup { ..fresh, plan: steps.to_plan(fresh.plan.ground, routes) }
}

// Both geysers get a channel that wanders toward its vent, as a player's might.
pub fn with_winding_channels(setup: Setup, edit generator: random.Rng) -> Setup {
  loop {
    var plan = Plan(setup.plan.ground)
    wander(edit plan, 0, :small, edit generator)
    wander(edit plan, 1, :big, edit generator)
    if Geyser.all.all(geyser => plan.is_connected(geyser)) { return Setup { ..setup, plan } }
  }
}

fn wander(edit plan: Plan, slot: Slot, geyser: Geyser, edit generator: random.Rng) {
  vent = plan.ground.vents.at(geyser)
  for _ in 0..40 {
    tip = plan.tip(slot)
    toward = [(0, -1), ((vent.column - tip.column).clamp(-1, 1), 0)]
    ways = toward[..] + toward + toward + [(0, 1), (1, 0), (-1, 0)]
    (right, down) = ways[generator.below(ways.size)]
    if tip.moved(right, down) is some(next) { _ = plan.dig(slot, next) }
  }
}
