// What the ranger tells a player who asks for help. The searches only propose, and a whole day's
// trial decides.
import ./channel { barrels_per_square }
import ./detour
import ./geyser { Geyser }
import ./ground { Square }
import ./plan { Plan }
import ./replanning
import ./survey { Survey }
import ./trial { Setup, Trial }
import ./walls

pub type Advice = will_do | detour(Geyser) | larger_plan | walled_off(Geyser) | no_way_found

pub type Answer {
  pub readonly asked: Setup,
  pub readonly advice: Advice,
  // The park as it would be with the ranger's channels.
  pub readonly offer: Setup? = none,
}
  // Any plan on offer keeps the promise of the park that was asked about. It can be dug, as every
  // Plan can.
  claim if @offer is some(offer) {
    Trial(offer).verdict == :kept
      and offer.plan.ground == @asked.plan.ground
      and offer.flow == @asked.flow
      and offer.round == @asked.round
  }
  claim (@offer is not none) == (@advice is :detour(_) | :larger_plan)

pub fn Answer.new(asked: Setup) -> Answer {
  claim result.asked == asked
  claim (result.advice == :will_do) == (Trial(asked).verdict == :kept)

  // A geyser is never called walled off on a guess.
  claim if result.advice is :walled_off(geyser) {
    asked.round.has(geyser) and walls.is_out_of_reach(asked.plan.ground, geyser)
  }

  if Trial(asked).verdict == :kept { return Answer { asked, advice: :will_do } }

  survey = Survey(asked)
  if detour.shortest(survey, asked.plan) is some(found) {
    return offering(asked, :detour(found.geyser), found.plan)
  }

  if larger_plan(survey, asked.plan) is some(plan) { return offering(asked, :larger_plan, plan) }

  for geyser in Geyser.all {
    if asked.round.has(geyser) and walls.is_walled_off(asked.plan.ground, geyser) {
      return Answer { asked, advice: :walled_off(geyser) }
    }
  }

  Answer { asked, advice: :no_way_found }
}

fn larger_plan(survey: Survey, dug: Plan) -> Plan? {
  replanning.keeping(survey, dug, :small)
    else replanning.keeping(survey, dug, :big)
    else replanning.afresh(survey)
}

fn offering(asked: Setup, advice: Advice, plan: Plan) -> Answer {
  proved require advice is :detour(_) | :larger_plan

  offer = Setup { ..asked, plan }
  if plan.ground != asked.plan.ground or Trial(offer).verdict != :kept {
    panic("the search proposed a plan that doesn't keep the promise")
  }

  Answer { asked, advice, offer }
}

// Whether it still applies. A plan lasts until it has been dug, and anything else until a route
// changes.
pub fn Answer.stands(self, now: Setup) -> Bool {
  // A plan that still stands is for the park as it now is.
  claim if result and @offer is some(offer) {
    offer.flow == now.flow
      and offer.round == now.round
      and offer.plan.ground.spring == now.plan.ground.spring
      and offer.plan.ground.vents == now.plan.ground.vents
      and every square: Square {
        offer.plan.ground.rock_at(square) == now.plan.ground.rock_at(square)
      }
  }

  if not now.is_same_park(@asked) { return false }
  offer = @offer else return now.plan.routes == @asked.plan.routes
  not now.plan.has_channels_of(offer.plan)
}

pub fn Answer.words(self) -> Text {
  var sentences: List<Text> = [@opening()]
  if @offer is some(offer) {
    for geyser in Geyser.all {
      if offer.plan.route_to(geyser) != @asked.plan.route_to(geyser) {
        sentences.push(figures(offer.plan, geyser))
      }
    }
  }

  sentences.join(" ")
}

fn Answer.opening(self) -> Text {
  match @advice {
    :will_do => "These channels will do. Let the day run."
    :detour(geyser) => "Try a detour in {geyser.title}’s channel."
    :larger_plan => {
      kept = Geyser.all.first_where(geyser => @keeps(geyser)) else return "Try a new plan."
      other = kept.neighbor()
      if not @asked.round.has(other) { return "Keep {kept.title}’s channel." }
      "Keep {kept.title}’s channel, and dig {other.title} a new one."
    }
    :walled_off(geyser) => "Rock walls {geyser.title} off from the spring."
    :no_way_found => "I couldn’t find a way. Try other rocks, another flow or another promise."
  }
}

fn Answer.keeps(self, geyser: Geyser) -> Bool {
  @asked.plan.is_connected(geyser) and @offer?.plan.route_to(geyser) == @asked.plan.route_to(geyser)
}

fn figures(plan: Plan, geyser: Geyser) -> Text {
  squares = plan.embers_along(geyser)
  if squares.is_empty() { return "{geyser.title}’s would be filled in." }
  embers = squares.sum(it => Int(it)).with_noun("ember", "embers")
  "{geyser.title}’s would hold {squares.size * barrels_per_square} barrels and pass {embers}."
}
