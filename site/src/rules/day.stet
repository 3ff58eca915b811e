// A whole day at a basin, from dry channels at dawn until the park closes.
import ./basin { Basin, follows }
import ./geyser { Geyser }

pub const day_minutes = 720
pub const warm_up_minutes = 180
const dawn_hour = 6

// The time since dawn.
pub type Minute = Int where 0 <= it <= day_minutes

pub data Eruption { minute: Minute, geyser: Geyser }

// The basin as it is at each minute. Everything that the page shows is read from here.
pub type Day { pub readonly basins: List<Basin> }
  claim @basins.size == 12 * 60 + 1
  claim every minute in 1..@basins.size { follows(@basins[minute - 1], @basins[minute]) }
  claim every minute in 0..@basins.size { is_later(@basins[0], @basins[minute], minute) }

// The same spring has fed the same channels for that many minutes.
spec fn is_later(dawn: Basin, now: Basin, minutes: Int) -> Bool {
  now.flow == dawn.flow
    and now.entered == dawn.entered + minutes * dawn.flow
    and now.channels.small.squares == dawn.channels.small.squares
    and now.channels.big.squares == dawn.channels.big.squares
}

pub fn Day.new(take dawn: Basin) -> Day {
  claim result.basins[0] == dawn

  var basin = dawn
  var basins: List<Basin> = [basin]
  for done in 0..day_minutes {
    invariant basins.size == done + 1 and identical(basins[done], basin)

    basin.advance()
    basins.push(basin)
  }

  Day { basins }
}

// Whatever the rules of a minute say, no day has an eruption from a channel that's short or cool.
pub proof fn fires_only_when_full_and_boiling(day: Day, minute: Minute, geyser: Geyser) {
  require minute > 0 and day.basins[minute].fired == geyser

  spec channel = day.basins[minute - 1].channels.at(geyser)
  claim channel.water == 10 * channel.squares.size > 0 and channel.degrees() == 100
}

// The log has every eruption from that minute on, in order and at its own time, and nothing else.
pub spec fn Day.is_logged_by(self, log: [Eruption], from: Minute) -> Bool {
  log.map(it => it.geyser) == @basins[from..].filter_map(basin => basin.fired)
    and (every it in log { it.minute >= from and @basins[it.minute].fired == it.geyser })
    and every later in 0..log.size {
      every earlier in 0..later { log[earlier].minute < log[later].minute }
    }
}

pub fn Day.eruptions(self, from: Minute = 0) -> List<Eruption> {
  claim @is_logged_by(result, from)

  var found = List<Eruption>()
  for minute in from..=day_minutes {
    if @basins[minute].fired is some(geyser) { found.push(Eruption { minute, geyser }) }
  }

  found
}

// The order that the visitors see, which is all that's judged.
pub fn Day.order_after_warm_up(self) -> List<Geyser> {
  claim result == @basins[180..].filter_map(basin => basin.fired)

  @eruptions(from: warm_up_minutes).map(it => it.geyser)
}

// Gives a time such as "9:05".
pub fn clock_time(minute: Minute) -> Text {
  "{dawn_hour + minute / 60}:{(minute % 60).zero_pad(2)}"
}
