// A quick run through a day, for a search that has to try many thousands of them. Unlike a Trial,
// it keeps no record, and stops at the first slip.
import ./basin { Basin, Flow, follows }
import ./channel { Channel, Embers, barrels_per_square, heat_per_ember, heat_to_boil_a_barrel }
import ./day { Day, day_minutes, warm_up_minutes }
import ./geyser { Geyser }
import ./promise { Round }

// A channel, with the heat that it gains in a minute for each number of flooded squares.
type Boiler { warming: List<Int>, room: Int, water: Int = 0, heat: Int = 0 }

spec fn Boiler.is_heated_by(self, squares: [Embers]) -> Bool {
  @warming.size == squares.size + 1 and every flooded in 0..=squares.size {
    @warming[flooded] == 20 * squares[..flooded].sum(it => Int(it))
  }
}

spec fn Boiler.mirrors(self, channel: Channel) -> Bool {
  @is_heated_by(channel.squares)
    and @room == channel.room()
    and @water == channel.water
    and @heat == channel.heat
}

fn Boiler.new(squares: [Embers]) -> Boiler {
  claim result.is_heated_by(squares)
  claim result.room == 10 * squares.size and result.water == 0 and result.heat == 0

  var warming: List<Int> = [0]
  for i, embers in squares { warming.push(warming[i] + embers * heat_per_ember) }

  Boiler { warming, room: squares.size * barrels_per_square }
}

fn Boiler.is_ready(self) -> Bool {
  @room == 0 and @water > 0 and @heat == @water * heat_to_boil_a_barrel
}

fn Boiler.soak(edit self, barrels: Int) {
  @room -= barrels
  @water += barrels
  @heat = min(@heat + @warming[@water / barrels_per_square], @water * heat_to_boil_a_barrel)
}

fn Boiler.empty(edit self) {
  @room += @water
  @water = 0
  @heat = 0
}

// A thief is offered the whole spring. Once it's full it has no room for any, so unlike a Basin,
// this needn't notice that the theft is over.
type Rehearsal { flow: Flow, small: Boiler, big: Boiler, offered_to_small: Int }

spec fn Rehearsal.mirrors(self, basin: Basin) -> Bool {
  @flow == basin.flow
    and @small.mirrors(basin.channels.small)
    and @big.mirrors(basin.channels.big)
    and match basin.thief {
      some(:small) => @offered_to_small == @flow
      some(:big) => @offered_to_small == 0
      none => @offered_to_small == @flow / 2
        or (@offered_to_small == @flow and @small.room == 0)
        or (@offered_to_small == 0 and @big.room == 0)
    }
}

// One minute passes. Gives the geyser that erupted.
fn Rehearsal.advance(edit self) -> Geyser? {
  claim every before: Basin {
    every after: Basin {
      if (old self).mirrors(before) and follows(before, after) {
        @mirrors(after) and result == after.fired
      }
    }
  }

  fired: Geyser? = if @small.is_ready() { :small } else if @big.is_ready() { :big } else { none }
  to_big = min(@big.room, @flow - min(@small.room, @offered_to_small))
  @small.soak(min(@small.room, @flow - to_big))
  @big.soak(to_big)
  if fired == :small {
    @small.empty()
    @offered_to_small = @flow
  } else if fired == :big {
    @big.empty()
    @offered_to_small = 0
  }

  fired
}

spec fn is_day_of(whole_day: Day, flow: Flow, small: [Embers], big: [Embers]) -> Bool {
  dawn = whole_day.basins[0]
  dawn.is_dry()
    and dawn.flow == flow
    and dawn.channels.small.squares == small
    and dawn.channels.big.squares == big
}

pub fn keeps_promise(flow: Flow, round: Round, small: [Embers], big: [Embers]) -> Bool {
  claim every whole_day: Day {
    if is_day_of(whole_day, flow, small, big) {
      result == (promise.judge(round, whole_day.order_after_warm_up()) == :kept)
    }
  }

  var now = Rehearsal { flow, small: Boiler(small), big: Boiler(big), offered_to_small: flow / 2 }
  var seen = List<Geyser>()
  for minute in 1..=day_minutes {
    invariant every whole_day: Day {
      if is_day_of(whole_day, flow, small, big) { now.mirrors(whole_day.basins[minute - 1]) }
    }

    invariant every whole_day: Day {
      if is_day_of(whole_day, flow, small, big) { seen == seen_before(whole_day, minute) }
    }

    if now.advance() is some(geyser) and minute >= warm_up_minutes {
      seen.push(geyser)
      if promise.judge(round, seen) is :out_of_turn(_) {
        prove every whole_day: Day {
          if is_day_of(whole_day, flow, small, big) {
            promise.judge(round, seen_before(whole_day, 721)) != :kept
          }
        } by {
          if is_day_of(whole_day, flow, small, big) {
            a_slip_is_final(round, whole_day, minute + 1, seen)
          }
        }

        return false
      }
    }
  }

  promise.judge(round, seen) == :kept
}

spec fn seen_before(whole_day: Day, minute: Int) -> [Geyser] {
  whole_day.basins[180..minute.clamp(180, 721)].filter_map(basin => basin.fired)
}

proof fn a_slip_is_final(round: Round, whole_day: Day, minute: Int, seen: [Geyser]) {
  require 180 <= minute <= 721 and seen == seen_before(whole_day, minute)
  require promise.judge(round, seen) is :out_of_turn(_)
  claim promise.judge(round, seen_before(whole_day, 721)) != :kept

  prove seen_before(whole_day, 721)
    == seen + whole_day.basins[minute..721].filter_map(basin => basin.fired)
}
