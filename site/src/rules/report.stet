// What the ranger has to say about a day, as far as it has gone.
import ./day { Minute, clock_time, day_minutes, warm_up_minutes }
import ./geyser { Geyser }
import ./promise { Round }
import ./trial { Trial }

pub type Standing =
  | unconnected(Geyser)
  | warming_up
  | in_order_so_far
  | slipped(position: Size)
  | too_few
  | kept

pub fn standing(trial: Trial, now: Minute) -> Standing {
  spec is_dug = every it in trial.round { trial.day.basins[0].channels.at(it).squares.size > 0 }
  claim (result == :kept) == (now == 720 and trial.verdict == :kept)
  claim (result == :too_few) == (is_dug and now == 720 and trial.verdict == :too_few)
  claim (result == :warming_up) == (is_dug and now < 180)
  claim every position: Size {
    (result == :slipped(position)) == (is_dug and trial.slip_by(now) == position)
  }

  claim if result is :unconnected(geyser) {
    trial.round.has(geyser) and trial.day.basins[0].channels.at(geyser).squares.is_empty()
  }

  claim if result == :in_order_so_far { is_dug and 180 <= now < 720 }

  if now == day_minutes and trial.verdict == :kept { return :kept }

  channels = trial.day.basins[0].channels
  if trial.round.first_where(it => channels.at(it).squares.is_empty()) is some(geyser) {
    return :unconnected(geyser)
  }

  if now < warm_up_minutes { return :warming_up }
  if trial.slip_by(now) is some(position) { return :slipped(position) }
  if now < day_minutes { :in_order_so_far } else { :too_few }
}

// Whatever the rule says, a geyser is blamed only for an eruption that the visitors have seen, when
// its neighbor was due.
pub proof fn nobody_is_blamed_unfairly(trial: Trial, now: Minute, position: Size) {
  require standing(trial, now) == :slipped(position)
  claim position < trial.seen.size <= trial.promised.size

  spec blamed = trial.seen[position]
  claim 180 <= blamed.minute <= now and trial.day.basins[blamed.minute].fired == blamed.geyser
  claim trial.promised[position] == blamed.geyser.neighbor()
}

pub type Mood = waiting | good | bad
pub data Report { mood: Mood, headline: Text, detail: Text }

pub fn Report.new(trial: Trial, now: Minute) -> Report {
  claim never panics
  spec so_far = standing(trial, now)
  claim (result.mood == :good) == (so_far == :kept)
  claim (result.mood == :bad) == (so_far is :slipped(_) | :too_few)
  claim (result.headline == "Promise kept!") == (so_far == :kept)
  claim if so_far is :slipped(position) { result.detail.starts_with(blame(trial, position)) }

  (mood, headline, detail) = match standing(trial, now) {
    :unconnected(geyser) => (Mood.waiting, "Dig a channel", invitation(geyser))
    :warming_up =>
      (Mood.waiting, "Warming up", "Nothing counts until {clock_time(warm_up_minutes)}.")
    :in_order_so_far =>
      (Mood.waiting, "No slips yet", "It has to last until {clock_time(day_minutes)}.")
    :slipped(position) =>
      (Mood.bad, "Promise broken", "{blame(trial, position)} {whom_to_slow(trial)}")
    :too_few => (Mood.bad, "Too quiet", shortfall(trial))
    :kept => (Mood.good, "Promise kept!", "All {trial.seen.size} eruptions came in order.")
  }

  Report { mood, headline, detail }
}

fn invitation(geyser: Geyser) -> Text {
  "Drag from the spring to {geyser.title}, past some embers. The more it passes, the sooner it boils."
}

fn shortfall(trial: Trial) -> Text {
  seen = trial.seen.size.with_noun("eruption", "eruptions")
  remedy = if trial.is_short_of_water {
    "Shorter channels would fill sooner."
  } else {
    "Pass more embers."
  }

  "The visitors saw {seen}, and it takes {trial.promised.size}. {remedy}"
}

fn blame(trial: Trial, position: Size) -> Text {
  proved require trial.verdict == :out_of_turn(position)
  spec culprit = trial.seen[position].geyser
  spec time = clock_time(trial.seen[position].minute)
  claim result == "At {time}, {culprit.title} took {culprit.neighbor().title}’s turn."

  eruption = trial.seen[position]
  due = trial.promised[position]
  "At {clock_time(eruption.minute)}, {eruption.geyser.title} took {due.title}’s turn."
}

fn whom_to_slow(trial: Trial) -> Text {
  eager = Geyser.all.first_where(geyser => is_too_frequent(trial, geyser))
    else return "The numbers are close, so try a small change."
  "Slow {eager.title} down, or hurry {eager.neighbor().title} up."
}

// Whether a geyser has at least one whole eruption more than its share of the day's.
fn is_too_frequent(trial: Trial, geyser: Geyser) -> Bool {
  seen = trial.seen.count(it => it.geyser == geyser)
  (seen - 1) * trial.round.size >= trial.round.count(it => it == geyser) * trial.seen.size
}

// Gives words such as "Pip twice, then Old Thunder".
pub fn describe(round: Round) -> Text {
  var runs = List<Text>(), length = 0
  for i, geyser in round {
    length += 1
    if round.get(i + 1) != geyser {
      runs.push(geyser.title + how_often(length))
      length = 0
    }
  }

  runs.join(", then ")
}

fn how_often(times: Int) -> Text {
  match times {
    1 => ""
    2 => " twice"
    else => " {times} times"
  }
}
