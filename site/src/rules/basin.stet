// One spring that feeds two channels, a minute at a time.
import ./channel { Channel, Embers }
import ./geyser { Geyser, Pair }

pub const strongest_flow = 20

// The barrels that a spring gives each minute.
pub type Flow = Int where 1 <= it <= strongest_flow

pub type Basin {
  pub readonly flow: Flow,
  pub readonly channels: Pair<Channel>,
  // The geyser that erupted in the minute that has just ended.
  pub readonly fired: Geyser? = none,
  // The geyser that erupted last, for as long as it's refilling.
  pub readonly thief: Geyser? = none,
  pub readonly entered: Int = 0,
  pub readonly erupted: Int = 0,
  pub readonly overflowed: Int = 0,
}
  claim @entered == @channels.small.water + @channels.big.water + @erupted + @overflowed
  claim @erupted >= 0 and @overflowed >= 0

pub fn Basin.new(flow: Flow, take small: List<Embers>, take big: List<Embers>) -> Basin {
  claim result.is_dry() and result.flow == flow
  claim result.channels.small.squares == small and result.channels.big.squares == big

  Basin { flow, channels: Pair { small: Channel(small), big: Channel(big) } }
}

// Nothing has happened here yet.
pub spec fn Basin.is_dry(self) -> Bool { @entered == 0 and @fired is none and @thief is none }

pub fn Basin.stored(self) -> Int {
  claim @entered == result + @erupted + @overflowed

  @channels.small.water + @channels.big.water
}

// The rules for one minute. They leave nothing open, as `only_one_basin_follows` shows.
pub spec fn follows(before: Basin, after: Basin) -> Bool {
  keeps_its_plumbing(before, after)
    and fires_when_ready(before, after)
    and shares_the_spring(before, after)
    and steals_the_refill(before, after)
    and wastes_nothing(before, after)
    and heats_by_embers(before, after)
}

spec fn keeps_its_plumbing(before: Basin, after: Basin) -> Bool {
  after.flow == before.flow
    and after.entered == before.entered + before.flow
    and after.channels.small.squares == before.channels.small.squares
    and after.channels.big.squares == before.channels.big.squares
}

// A geyser fires only if it's full and boiling, and then all of its water goes up. In a tie the
// small one goes first.
spec fn fires_when_ready(before: Basin, after: Basin) -> Bool {
  (after.fired is none) == not (before.channels.small.is_ready() or before.channels.big.is_ready())
    and (after.fired == :small) == before.channels.small.is_ready()
    and if after.fired is some(geyser) {
      before.channels.at(geyser).is_ready()
        and after.channels.at(geyser).water == 0
        and after.erupted == before.erupted + before.channels.at(geyser).water
    } else {
      after.erupted == before.erupted
    }
}

// The barrels that came into a channel. One that fired was full, and so took none.
spec fn gain(before: Basin, after: Basin, geyser: Geyser) -> Int {
  if after.fired == geyser { return 0 }
  after.channels.at(geyser).water - before.channels.at(geyser).water
}

// With no thief, each channel gets its half if it has room, and the big one gets any odd barrel.
spec fn shares_the_spring(before: Basin, after: Basin) -> Bool {
  if before.thief is none {
    gain(before, after, :small) >= min(before.flow / 2, before.channels.small.room())
      and gain(before, after, :big) >= min((before.flow + 1) / 2, before.channels.big.room())
  }
}

// A geyser becomes the thief only by erupting. Its neighbor then gets only what it has no room for,
// until it's full or the neighbor erupts.
spec fn steals_the_refill(before: Basin, after: Basin) -> Bool {
  (every geyser: Geyser {
    is_refilling = before.thief == geyser and after.channels.at(geyser).room() > 0
    (after.thief == geyser) == (after.fired == geyser or (is_refilling and after.fired is none))
  })
    and if before.thief is some(thief) {
      taken = min(before.flow, before.channels.at(thief).room())
      gain(before, after, thief) == taken
        and gain(before, after, thief.neighbor()) <= before.flow - taken
    }
}

// No water leaves a channel except by erupting, and none is spilled while a channel has room.
spec fn wastes_nothing(before: Basin, after: Basin) -> Bool {
  after.overflowed >= before.overflowed and every geyser: Geyser {
    is_short = after.fired != geyser and after.channels.at(geyser).room() > 0
    gain(before, after, geyser) >= 0 and if is_short { after.overflowed == before.overflowed }
  }
}

// Each ember of a flooded square warms 20 barrels by a degree, and water stops at 100 °C.
spec fn heats_by_embers(before: Basin, after: Basin) -> Bool {
  every geyser: Geyser {
    channel = after.channels.at(geyser)
    embers = channel.squares[..channel.water / 10].sum(it => Int(it))
    channel.heat == min(before.channels.at(geyser).heat + 20 * embers, 80 * channel.water)
  }
}

pub proof fn only_one_basin_follows(before: Basin, one: Basin, other: Basin) {
  require follows(before, one) and follows(before, other)
  claim one == other
}

// Losing a tie costs a geyser one minute, and never its eruption.
pub proof fn no_ready_geyser_is_passed_over(now: Basin, next: Basin, later: Basin, geyser: Geyser) {
  require follows(now, next) and follows(next, later) and now.channels.at(geyser).is_ready()
  claim next.fired == geyser or later.fired == geyser
}

pub fn Basin.advance(edit self) {
  claim follows(old self, self)

  // What the page shows as stolen or overflowing comes from `shares`, a minute ahead.
  claim every geyser: Geyser {
    gain(old self, self, geyser) == (old self).shares().at(geyser)
  }

  claim every geyser: Geyser {
    is_left_dry = old @channels.at(geyser).room() > 0 and gain(old self, self, geyser) == 0
    (old self).is_robbed(geyser) == (is_left_dry and old @thief == geyser.neighbor())
  }

  @fired = @next_to_fire()
  @feed()
  if @fired is some(geyser) {
    @erupted += @channels.at(geyser).water
    @channels.at(geyser).empty()
    @thief = geyser
  } else if @thief is some(thief) and @channels.at(thief).room() == 0 {
    @thief = none
  }
}

// If both are ready, the big one waits a minute, so that eruptions always have an order.
fn Basin.next_to_fire(self) -> Geyser? {
  if @channels.small.is_ready() { :small } else if @channels.big.is_ready() { :big } else { none }
}

fn Basin.feed(edit self) {
  shares = @shares()
  @channels.small.soak(shares.small)
  @channels.big.soak(shares.big)
  @entered += @flow
  @overflowed += @flow - shares.small - shares.big
}

// The barrels that each channel gets in the next minute. A thief is offered them all, and otherwise
// each is offered half. What one has no room for goes to the other.
pub fn Basin.shares(self) -> Pair<Int> {
  offered_to_small = match @thief {
    some(:small) => Int(@flow)
    some(:big) => 0
    none => @flow / 2
  }

  small_room = @channels.small.room()
  big = min(@channels.big.room(), @flow - min(small_room, offered_to_small))
  Pair { small: min(small_room, @flow - big), big }
}

// Whether a geyser wants water, and is getting none because of its neighbor's eruption.
pub fn Basin.is_robbed(self, geyser: Geyser) -> Bool {
  @thief == geyser.neighbor() and @channels.at(geyser).room() > 0 and @shares().at(geyser) == 0
}
