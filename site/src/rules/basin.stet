// One spring that feeds two channels, a minute at a time.
import ./channel { Channel, Embers }
import ./geyser { Geyser, Pair }

pub const strongest_flow = 20

// The barrels that a spring gives each minute.
pub type Flow = Int where 1 <= it <= strongest_flow

pub type Basin {
  pub readonly flow: Flow,
  pub readonly channels: Pair<Channel>,
  // The geyser that erupted in the minute that has just ended.
  pub readonly fired: Geyser? = none,
  // The geyser that erupted last, for as long as it's refilling.
  pub readonly thief: Geyser? = none,
  pub readonly entered: Int = 0,
  pub readonly erupted: Int = 0,
  pub readonly overflowed: Int = 0,
}
  claim @entered == @channels.small.water + @channels.big.water + @erupted + @overflowed
  claim @erupted >= 0 and @overflowed >= 0

pub fn Basin.new(flow: Flow, take small: List<Embers>, take big: List<Embers>) -> Basin {
  Basin { flow, channels: Pair { small: Channel(small), big: Channel(big) } }
}

pub fn Basin.stored(self) -> Int {
  claim @entered == result + @erupted + @overflowed

  @channels.small.water + @channels.big.water
}

pub fn Basin.advance(edit self) {
  spec before = old @channels
  claim @flow == old @flow and @entered == old @entered + @flow
  claim every geyser: Geyser { @channels.at(geyser).squares == before.at(geyser).squares }

  // A geyser fires only if it's full and boiling, and then all of its water goes up.
  claim (@fired is none) == not (before.small.is_ready() or before.big.is_ready())
  claim if @fired is some(geyser) {
    before.at(geyser).is_ready()
      and @channels.at(geyser).water == 0
      and @erupted == old @erupted + before.at(geyser).water
      and @thief == geyser
  } else {
    @erupted == old @erupted
  }

  // The neighbor gets only what the thief has no room for, until the thief is full or it erupts.
  claim if old @thief is some(thief) and @fired != thief {
    spec victim = thief.neighbor()
    spec taken = min(@flow, before.at(thief).room())
    @channels.at(thief).water == before.at(thief).water + taken
      and @channels.at(victim).water <= before.at(victim).water + @flow - taken
      and (@thief == thief) == (@channels.at(thief).room() > 0 and @fired is none)
  }

  // No water leaves a channel except by erupting, and none is spilled while a channel has room.
  claim every geyser: Geyser {
    @fired == geyser or @channels.at(geyser).water >= before.at(geyser).water
  }

  claim every geyser: Geyser {
    @overflowed == old @overflowed or @fired == geyser or @channels.at(geyser).room() == 0
  }

  @fired = @next_to_fire()
  @feed()
  if @fired is some(geyser) {
    @erupted += @channels.at(geyser).water
    @channels.at(geyser).empty()
    @thief = geyser
  } else if @thief is some(thief) and @channels.at(thief).room() == 0 {
    @thief = none
  }
}

// If both are ready, the big one waits a minute, so that eruptions always have an order.
fn Basin.next_to_fire(self) -> Geyser? {
  if @channels.small.is_ready() { :small } else if @channels.big.is_ready() { :big } else { none }
}

fn Basin.feed(edit self) {
  shares = @shares()
  @channels.small.soak(shares.small)
  @channels.big.soak(shares.big)
  @entered += @flow
  @overflowed += @flow - shares.small - shares.big
}

// The barrels that each channel gets in the next minute. A thief is offered them all, and otherwise
// each is offered half. What one has no room for goes to the other.
pub fn Basin.shares(self) -> Pair<Int> {
  offered_to_small = match @thief {
    some(:small) => Int(@flow)
    some(:big) => 0
    none => @flow / 2
  }

  small_room = @channels.small.room()
  big = min(@channels.big.room(), @flow - min(small_room, offered_to_small))
  Pair { small: min(small_room, @flow - big), big }
}

// Whether a geyser wants water, and is getting none because of its neighbor's eruption.
pub fn Basin.is_robbed(self, geyser: Geyser) -> Bool {
  @thief == geyser.neighbor() and @channels.at(geyser).room() > 0 and @shares().at(geyser) == 0
}
