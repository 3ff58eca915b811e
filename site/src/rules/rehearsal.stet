// A quick run through a day, for a search that has to try many thousands of them. Unlike a Trial,
// it keeps no record, and stops at the first slip.
import ./basin { Flow }
import ./channel { Embers, barrels_per_square, heat_per_ember, heat_to_boil_a_barrel }
import ./day { day_minutes, warm_up_minutes }
import ./geyser { Geyser }
import ./promise { Round }

// A channel, with the heat that it gains in a minute for each number of flooded squares.
type Boiler { warming: List<Int>, room: Int, water: Int = 0, heat: Int = 0 }

fn Boiler.new(squares: [Embers]) -> Boiler {
  var warming: List<Int> = [0]
  for i, embers in squares { warming.push(warming[i] + embers * heat_per_ember) }
  Boiler { warming, room: squares.size * barrels_per_square }
}

fn Boiler.is_ready(self) -> Bool {
  @room == 0 and @water > 0 and @heat == @water * heat_to_boil_a_barrel
}

fn Boiler.soak(edit self, barrels: Int) {
  @room -= barrels
  @water += barrels
  @heat = min(@heat + @warming[@water / barrels_per_square], @water * heat_to_boil_a_barrel)
}

fn Boiler.empty(edit self) {
  @room += @water
  @water = 0
  @heat = 0
}

pub fn keeps_promise(flow: Flow, round: Round, small: [Embers], big: [Embers]) -> Bool {
  var pip = Boiler(small), thunder = Boiler(big), seen = List<Geyser>()

  // A thief that's full has no room for what it's offered, so it needn't be told to stop.
  var offered_to_pip = flow / 2
  for minute in 1..=day_minutes {
    fired: Geyser? = if pip.is_ready() { :small } else if thunder.is_ready() { :big } else { none }
    to_thunder = min(thunder.room, flow - min(pip.room, offered_to_pip))
    pip.soak(min(pip.room, flow - to_thunder))
    thunder.soak(to_thunder)

    geyser = fired else continue
    if geyser == :small { pip.empty() } else { thunder.empty() }
    offered_to_pip = if geyser == :small { flow } else { 0 }
    if minute >= warm_up_minutes {
      seen.push(geyser)
      if promise.judge(round, seen) is :out_of_turn(_) { return false }
    }
  }

  promise.judge(round, seen) == :kept
}
