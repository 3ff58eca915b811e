// What happens when a plan is tried for a day.
import ./basin { Basin, Flow }
import ./channel { Embers }
import ./day { Day, Eruption, Minute, warm_up_minutes }
import ./geyser { Geyser }
import ./plan { Plan }
import ./promise { Round, Verdict, rounds_needed }

// Everything that decides how a day goes. Nothing is left to chance.
pub data Setup { plan: Plan, flow: Flow, round: Round }

// Like `==`, but for the order in which the rocks were put there, which a player can't see.
pub fn Setup.equals_ignoring_rock_order(self, other: Setup) -> Bool {
  @flow == other.flow
    and @round == other.round
    and @plan.routes == other.plan.routes
    and @plan.ground.spring == other.plan.ground.spring
    and @plan.ground.vents == other.plan.ground.vents
    and @plan.ground.has_rocks_of(other.plan.ground)
}

// The same ground, flow and promise, right down to the order in which the rocks are saved.
pub spec fn Setup.has_exact_design_of(self, other: Setup) -> Bool {
  @plan.ground == other.plan.ground and @flow == other.flow and @round == other.round
}

// The geysers that are in the promise, and that no channel reaches yet.
pub fn Setup.waiting_geysers(self) -> List<Geyser> {
  claim every geyser: Geyser {
    result.has(geyser) == (@round.has(geyser) and not @plan.is_connected(geyser))
  }

  Geyser.all.filter(geyser => @round.has(geyser) and not @plan.is_connected(geyser))
}

pub type Trial {
  pub readonly round: Round,
  pub readonly day: Day,
  pub readonly verdict: Verdict,
  // The eruptions that the visitors see, and what was promised in place of each.
  pub readonly seen: List<Eruption>,
  pub readonly promised: List<Geyser>,
  // The day was too quiet, and no number of embers would mend that.
  pub readonly is_short_of_water: Bool,
}
  claim @verdict == promise.judge(@round, @day.order_after_warm_up())
  claim @day.is_logged_by(@seen, 180)
  claim @promised == promise.promised(@round, @seen.map(it => it.geyser))
  claim promise.explains(@verdict, @seen.map(it => it.geyser), @promised)

pub fn Trial.new(setup: Setup) -> Trial {
  spec basins = result.day.basins
  claim result.round == setup.round and basins[0].is_dry()
  claim every minute, basin in basins {
    basin.flow == setup.flow
      and basin.entered == minute * setup.flow
      and setup.plan.gives(:small, basin.channels.small.squares)
      and setup.plan.gives(:big, basin.channels.big.squares)
  }

  plan = setup.plan
  whole_day = Day(Basin(setup.flow, plan.embers_along(:small), plan.embers_along(:big)))
  order = whole_day.order_after_warm_up()
  verdict = promise.judge(setup.round, order)
  Trial {
    round: setup.round,
    verdict,
    is_short_of_water: verdict == :too_few and is_too_quiet_at_hottest(setup),
    seen: whole_day.eruptions(from: warm_up_minutes),
    promised: promise.promised(setup.round, order),
    day: whole_day,
  }
}

fn is_too_quiet_at_hottest(setup: Setup) -> Bool {
  var small = setup.plan.embers_along(:small), big = setup.plan.embers_along(:big)
  if setup.round.has(:small) { small = at_hottest(small) }
  if setup.round.has(:big) { big = at_hottest(big) }
  Day(Basin(setup.flow, small, big)).order_after_warm_up().size < rounds_needed * setup.round.size
}

fn at_hottest(squares: [Embers]) -> List<Embers> { squares.map(_ => 3) }

pub fn Trial.seen_by(self, minute: Minute) -> List<Geyser> {
  claim result.size <= @seen.size
  claim every i, eruption in @seen {
    if eruption.minute <= minute { result.get(i) == eruption.geyser } else { i >= result.size }
  }

  var order = List<Geyser>()
  for eruption in @seen {
    if eruption.minute > minute { break }
    order.push(eruption.geyser)
  }

  order
}

// The position of the eruption that broke the promise, if that has happened by the given time.
pub fn Trial.slip_by(self, minute: Minute) -> Size? {
  claim never panics
  claim every position: Size {
    (result == position)
      == (@verdict == :out_of_turn(position) and @seen[position].minute <= minute)
  }

  :out_of_turn(position) = @verdict else return none
  if @seen[position].minute <= minute { position } else { none }
}

// The minutes between a channel's eruptions if it had the spring to itself.
pub fn pace_alone(flow: Flow, squares: [Embers]) -> Minute? {
  Day(Basin(flow, squares, [])).eruptions().first()?.minute
}

// Whether a channel would go all day without erupting, however hot its squares were.
pub fn is_too_long(flow: Flow, squares: [Embers]) -> Bool {
  pace_alone(flow, at_hottest(squares)) is none
}
