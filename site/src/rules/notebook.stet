// What's kept between visits.
import json { Json }
import ./basin { Flow }
import ./ground { Square }
import ./parks { Park }
import ./plan { Plan }
import ./promise { Round }
import ./steps
import ./trial { Setup }

// The player's own park, apart from its channels.
pub data Design { flow: Flow, round: Round, magma: List<Square>, granite: List<Square> }
pub Design is Json

// The channels of a plan that the ranger has chalked in a park.
pub data Chalking { park: Text, small: List<Square>, big: List<Square> }
pub Chalking is Json

pub type Star = silver | gold

// Parks go by their names here, so that one that's added or dropped spoils nothing else.
pub data Notebook {
  routes: Map<Text, List<Text>> = Map(),
  // The parks that have earned a gold star, and those that have earned a silver one.
  won: List<Text> = [],
  won_with_help: List<Text> = [],
  chalked: List<Chalking> = [],
  design: Design? = none,
}

pub Notebook is Json

pub fn Notebook.setup(self, park: Park) -> Setup {
  // Nothing that's saved can move a spring or a vent, or change a ranger's park but for its routes.
  spec given = park.fresh_setup()
  claim result.plan.ground.spring == given.plan.ground.spring
  claim result.plan.ground.vents == given.plan.ground.vents
  claim if park != :your_own {
    result.plan.ground == given.plan.ground
      and result.flow == park.flow
      and result.round == given.round
  }

  // It has the channels that were recorded, and the player's own park has its design.
  claim if @routes.get(park.name) is some(routes) {
    result.plan == steps.to_plan(result.plan.ground, routes)
  }

  claim if park == :your_own and @design is some(design) {
    result.flow == design.flow
      and result.round == design.round
      and result.plan.ground == given.plan.ground.with_rocks(design.magma, design.granite)
  }

  fresh = park.fresh_setup()
  if park == :your_own and @design is some(design) {
    ground = fresh.plan.ground.with_rocks(design.magma, design.granite)
    plan = steps.to_plan(ground, @routes.get(park.name) else [])
    return Setup { plan, flow: design.flow, round: design.round }
  }

  routes = @routes.get(park.name) else return fresh
  Setup { ..fresh, plan: steps.to_plan(fresh.plan.ground, routes) }
}

pub fn Notebook.record(edit self, park: Park, setup: Setup) {
  claim @routes.get(park.name) == steps.of_plan(setup.plan)
  claim if park == :your_own {
    ground = setup.plan.ground
    @design == Design {
      flow: setup.flow,
      round: setup.round,
      magma: ground.magma,
      granite: ground.granite,
    }
  }

  // Saving one park costs no star, and nothing of another park's.
  claim @won_with_help == old @won_with_help and @chalked == old @chalked
  claim @won == old @won and if park != :your_own { @design == old @design }
  claim every other: Park {
    other == park or @routes.get(other.name) == (old @routes).get(other.name)
  }

  @routes[park.name] = steps.of_plan(setup.plan)
  if park == :your_own {
    (magma, granite) = (setup.plan.ground.magma, setup.plan.ground.granite)
    @design = Design { flow: setup.flow, round: setup.round, magma, granite }
  }
}

pub fn Notebook.star(self, park: Park) -> Star? {
  claim (result == :gold) == @won.has(park.name)
  claim (result is none) == not (@won.has(park.name) or @won_with_help.has(park.name))

  if @won.has(park.name) { :gold } else if @won_with_help.has(park.name) { :silver } else { none }
}

fn Chalking.new(park: Park, plan: Plan) -> Chalking {
  Chalking { park: park.name, small: plan.route_to(:small), big: plan.route_to(:big) }
}

pub fn Notebook.was_chalked(self, park: Park, plan: Plan) -> Bool {
  @chalked.has(Chalking(park, plan))
}

pub fn Notebook.record_chalk(edit self, park: Park, chalk: Plan) {
  claim every where_won: Park {
    every dug: Plan {
      @was_chalked(where_won, dug)
        == ((old self).was_chalked(where_won, dug)
          or (where_won == park and dug.has_channels_of(chalk)))
    }
  }

  claim identical(self, Notebook { ..old self, chalked: @chalked })

  if not @was_chalked(park, chalk) { @chalked.push(Chalking(park, chalk)) }
}

pub fn Notebook.record_win(edit self, park: Park, plan: Plan) {
  spec before = old self
  spec is_gold = before.star(park) == :gold or not before.was_chalked(park, plan)
  claim @star(park) == if is_gold { Star.gold } else { Star.silver }
  claim every other: Park { other == park or @star(other) == before.star(other) }
  claim identical(self, Notebook { ..old self, won: @won, won_with_help: @won_with_help })

  // Whatever the rule says, a gold star is never lost or turned silver.
  claim every other: Park {
    if before.star(other) == :gold { @star(other) == :gold }
  }

  if not @was_chalked(park, plan) {
    if @star(park) != :gold { @won.push(park.name) }
  } else if @star(park) is none {
    @won_with_help.push(park.name)
  }
}
