// The puzzles, in the order that they're offered.
import ./basin { Flow }
import ./geyser
import ./ground { Ground }
import ./steps
import ./trial { Setup }

pub table Park | title: Str       | flow: Flow | round: Str {
  opening_day  | "Opening Day"    | 10         | "ssB"
  taking_turns | "Taking Turns"   | 10         | "sB"
  three_cheers | "Three Cheers"   | 10         | "sssB"
  upstaged     | "Upstaged"       | 8          | "sBB"
  drought      | "The Drought"    | 3          | "ssB"
  long_way     | "Long Way Round" | 10         | "ssBsB"
  double_act   | "Double Act"     | 6          | "ssBB"
  your_own     | "Your Park"      | 10         | "ssB"
}

// The park as the player first finds it.
pub fn Park.fresh_setup(self) -> Setup {
  Setup {
    plan: steps.to_plan(Ground.from_map(map_of(self)), @first_routes()),
    flow: @flow,
    round: geyser.order_of(@round),
  }
}

// The first park has a channel to learn from.
fn Park.first_routes(self) -> List<Text> {
  if self == :opening_day { ["", "RRURUUUURU"] } else { [] }
}

// Puts the channels back as the park began.
pub fn Park.started_over(self, setup: Setup) -> Setup {
  // Starting over never changes a park's rocks, flow or promise.
  claim result.plan.ground == setup.plan.ground
  claim result.flow == setup.flow and result.round == setup.round
  claim self == :opening_day or result.plan.is_undug()

  Setup { ..setup, plan: steps.to_plan(setup.plan.ground, @first_routes()) }
}

pub fn Park.is_as_it_began(self, setup: Setup) -> Bool {
  setup.equals_ignoring_rock_order(@fresh_setup())
}

pub fn Park.next(self) -> Park? { Park.all.get(Int(self) + 1) }

pub table ranger_tip(park: Park, is_pip_connected: Bool) -> Str {
  :opening_day  | true  => "Compare the two paces. Pip should boil about twice as often as Old Thunder."
  :opening_day  | false => "Old Thunder is plumbed already. Give Pip a channel that boils about twice as often."
  :taking_turns | _     => "Their paces needn’t match exactly. A stolen refill can hold two geysers in step."
  :three_cheers | _     => "Short and hot is quick. Every cold square is ten more barrels to boil."
  :upstaged     | _     => "Today the big one is the busy one, so keep Pip back from the fire."
  :drought      | _     => "The spring is down to a trickle, and every stolen refill costs a long wait."
  :long_way     | _     => "That’s three for Pip to every two for Old Thunder. Leave room for both to pass."
  :double_act   | _     => "No two steady clocks can do this. Let each geyser trip the other up."
  :your_own     | _     => "Press a bead to change the promise. Pick a rock, and press a square to add or remove it."
}

fn map_of(park: Park) -> Str {
  match park {
    :opening_day => """
      ...s.......B...
      ...............
      .*.............
      .**............
      ..*.........**.
      ............*..
      .......O.......
      """
    :taking_turns => """
      ..s......B.....
      ...............
      ......##...**..
      .*....##...**..
      ...............
      ...#...........
      .......O.......
      """
    :three_cheers => """
      .....s......B..
      ...............
      ...*....##.....
      ...*....##....*
      ..............*
      ..##*..........
      ......O....*...
      """
    :upstaged => """
      ...s.......B...
      .*.............
      .*......*......
      .....#..*....*.
      .....#.........
      ..........**...
      ......O........
      """
    :drought => """
      ....s.....B....
      ...............
      ..*....#....*..
      ..*....#....*..
      ...............
      ....*.....*....
      .......O.......
      """
    :long_way => """
      ........s....B.
      ...............
      ..*..##...*....
      .....##...*....
      ...............
      .............*.
      .O...###*......
      """
    :double_act => """
      ....s.....B....
      ...............
      ..*....*....*..
      ..*....*....*..
      ...............
      ...#*.....*#...
      .......O.......
      """
    :your_own => """
      ....s.....B....
      ...............
      ...............
      ..*.........*..
      ...............
      ...............
      .......O.......
      """
  }
}
