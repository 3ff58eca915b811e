// A whole day at a basin, from dry channels at dawn until the park closes.
import ./basin { Basin }
import ./geyser { Geyser }

pub const day_minutes = 720
pub const warm_up_minutes = 180
const dawn_hour = 6

// The time since dawn.
pub type Minute = Int where 0 <= it <= day_minutes

pub data Eruption { minute: Minute, geyser: Geyser }

// The basin as it is at each minute. Everything that the page shows is read from here.
pub type Day { pub readonly basins: List<Basin> }
  claim @basins.size == day_minutes + 1
  claim fires_only_when_ready(@basins)

spec fn fires_only_when_ready(basins: [Basin]) -> Bool {
  every minute in 1..basins.size {
    if basins[minute].fired is some(geyser) { basins[minute - 1].channels.at(geyser).is_ready() }
  }
}

pub fn Day.new(take dawn: Basin) -> Day {
  var basin = dawn
  var basins: List<Basin> = [basin]
  for done in 0..day_minutes {
    invariant basins.size == done + 1 and identical(basins[done], basin)

    basin.advance()
    basins.push(basin)
  }

  Day { basins }
}

pub fn Day.eruptions(self, from: Minute = 0) -> List<Eruption> {
  claim every eruption in result {
    eruption.minute >= from and @basins[eruption.minute].fired == eruption.geyser
  }

  claim result.map(it => it.geyser) == @basins[from..].filter_map(basin => basin.fired)

  var found = List<Eruption>()
  for minute in from..=day_minutes {
    if @basins[minute].fired is some(geyser) { found.push(Eruption { minute, geyser }) }
  }

  found
}

// The order that the visitors see, which is all that's judged.
pub fn Day.order_after_warm_up(self) -> List<Geyser> {
  claim result == @basins[180..].filter_map(basin => basin.fired)

  @eruptions(from: warm_up_minutes).map(it => it.geyser)
}

// Gives a time such as "9:05".
pub fn clock_time(minute: Minute) -> Text {
  "{dawn_hour + minute / 60}:{(minute % 60).zero_pad(2)}"
}
