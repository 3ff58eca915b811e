// What the ranger tells a player who asks for help. The searches only propose, and a whole day's
// trial decides.
//
// What the page calls the ranger's plan is the `offer` in the code, and is always a Setup. Once
// it's drawn on the ground, its channels are the `chalk`, which is always a Plan.
import ./channel { Embers, barrels_per_square }
import ./detour
import ./geyser { Geyser }
import ./ground { Square }
import ./plan { Plan }
import ./replanning
import ./steps
import ./survey { Survey }
import ./trial { Setup, Trial }
import ./walls

pub type AnswerKind = will_do | detour(Geyser) | larger_plan | walled_off(Geyser) | no_way_found

pub type Answer {
  pub readonly asked: Setup,
  pub readonly kind: AnswerKind,
  // The park as it would be with the ranger's channels. It may have been reshaped since `asked`.
  pub readonly offer: Setup? = none,
}
  // An offer keeps its park's promise. It can be dug, as every Plan can.
  claim if @offer is some(offer) { Trial(offer).verdict == :kept }
  claim (@offer is not none) == (@kind is :detour(_) | :larger_plan)

pub fn Answer.new(asked: Setup) -> Answer {
  claim result.asked == asked
  claim if result.offer is some(offer) { offer.has_exact_design_of(asked) }
  claim (result.kind == :will_do) == (Trial(asked).verdict == :kept)

  // A geyser is never called walled off on a guess.
  claim if result.kind is :walled_off(geyser) {
    asked.round.has(geyser) and walls.is_out_of_reach(asked.plan.ground, geyser)
  }

  if Trial(asked).verdict == :kept { return Answer { asked, kind: :will_do } }

  survey = Survey(asked)
  if detour.shortest(survey, asked.plan) is some(found) {
    return offering(asked, :detour(found.geyser), found.plan)
  }

  if larger_plan(survey, asked.plan) is some(plan) { return offering(asked, :larger_plan, plan) }

  for geyser in Geyser.all {
    if asked.round.has(geyser) and walls.is_walled_off(asked.plan.ground, geyser) {
      return Answer { asked, kind: :walled_off(geyser) }
    }
  }

  Answer { asked, kind: :no_way_found }
}

fn larger_plan(survey: Survey, dug: Plan) -> Plan? {
  replanning.keeping(survey, dug, :small)
    else replanning.keeping(survey, dug, :big)
    else replanning.afresh(survey)
}

fn offering(asked: Setup, kind: AnswerKind, plan: Plan) -> Answer {
  proved require kind is :detour(_) | :larger_plan

  offer = Setup { ..asked, plan }
  if plan.ground != asked.plan.ground or Trial(offer).verdict != :kept {
    panic("the search proposed a plan that doesn't keep the promise")
  }

  Answer { asked, kind, offer }
}

// The answer as it applies to the park as it now is, if it still does. An offer lasts until it has
// been dug, is blocked or would lose, and anything else until the park or a route changes.
pub fn Answer.carried_to(self, now: Setup) -> Answer? {
  // It's the same kind of answer with the same channels, among the player's own rocks, flow and
  // promise.
  claim if result is some(carried) { carried.asked == @asked and carried.kind == @kind }
  claim if result is some(carried) { carried.opening() == @opening() }
  claim if result?.offer is some(moved) {
    moved.has_exact_design_of(now)
      and @offer is some(offer)
      and moved.plan.has_channels_of(offer.plan)
  }

  // An offer isn't lost while it can be dug and wins, unless the channels already match it.
  claim every moved: Setup {
    if @offer is some(offer)
        and moved.has_exact_design_of(now)
        and moved.plan.ground.spring == offer.plan.ground.spring
        and moved.plan.ground.vents == offer.plan.ground.vents
        and moved.plan.routes == offer.plan.routes
        and Trial(moved).verdict == :kept
        and not now.plan.has_channels_of(moved.plan) {
      result?.offer == moved
    }
  }

  offer = @offer else return if now.equals_ignoring_rock_order(@asked) { self } else { none }

  // Rock cuts a route short, which spoils the offer unless that route led nowhere.
  plan = steps.to_plan(now.plan.ground, steps.of_plan(offer.plan))
  if not plan.has_channels_of(offer.plan) or now.plan.has_channels_of(plan) { return none }
  moved = Setup { ..now, plan }
  if Trial(moved).verdict != :kept { return none }
  Answer { ..self, offer: moved }
}

pub fn Answer.words(self) -> Text {
  var sentences: List<Text> = [@opening()]
  if @offer is some(offer) {
    for geyser in Geyser.all {
      if offer.plan.route_to(geyser) != @asked.plan.route_to(geyser) {
        sentences.push(figures(offer.plan, geyser))
      }
    }
  }

  sentences.join(" ")
}

fn Answer.opening(self) -> Text {
  match @kind {
    :will_do => "These channels will do. Let the day run."
    :detour(geyser) => "Try a detour in {geyser.title}’s channel."
    :larger_plan => {
      kept = Geyser.all.first_where(geyser => @keeps(geyser)) else return "Try a new plan."
      other = kept.neighbor()
      if not @asked.round.has(other) { return "Keep {kept.title}’s channel." }
      "Keep {kept.title}’s channel, and dig {other.title} a new one."
    }
    :walled_off(geyser) => "Rock walls {geyser.title} off from the spring."
    :no_way_found => "I couldn’t find a way. Try other rocks, another flow or another promise."
  }
}

fn Answer.keeps(self, geyser: Geyser) -> Bool {
  @asked.plan.is_connected(geyser) and @offer?.plan.route_to(geyser) == @asked.plan.route_to(geyser)
}

fn figures(plan: Plan, geyser: Geyser) -> Text {
  // They're the figures of the channel that the geyser has once the plan is dug.
  claim every channel: List<Embers> {
    if plan.gives(geyser, channel) and not channel.is_empty() {
      passed = channel.sum(it => Int(it)).with_noun("ember", "embers")
      result == "{geyser.title}’s would hold {10 * channel.size} barrels and pass {passed}."
    }
  }

  squares = plan.embers_along(geyser)
  if squares.is_empty() { return "{geyser.title}’s would be filled in." }
  embers = squares.sum(it => Int(it)).with_noun("ember", "embers")
  "{geyser.title}’s would hold {squares.size * barrels_per_square} barrels and pass {embers}."
}
