// What's kept between visits.
import json { Json }
import ./basin { Flow }
import ./ground { Square }
import ./parks { Park }
import ./promise { Round }
import ./steps
import ./trial { Setup }

// The player's own park, apart from its channels.
pub data Design { flow: Flow, round: Round, magma: List<Square>, granite: List<Square> }
pub Design is Json

// Parks go by their names here, so that one that's added or dropped spoils nothing else.
pub data Notebook {
  routes: Map<Text, List<Text>> = Map(),
  won: List<Text> = [],
  design: Design? = none,
}

pub Notebook is Json

pub fn Notebook.setup(self, park: Park) -> Setup {
  fresh = park.fresh_setup()
  routes = @routes.get(park.name) else return fresh
  if park == :your_own and @design is some(design) {
    ground = fresh.plan.ground.with_rocks(design.magma, design.granite)
    return Setup { plan: steps.to_plan(ground, routes), flow: design.flow, round: design.round }
  }

  Setup { ..fresh, plan: steps.to_plan(fresh.plan.ground, routes) }
}

pub fn Notebook.record(edit self, park: Park, setup: Setup) {
  @routes[park.name] = steps.of_plan(setup.plan)
  if park == :your_own {
    (magma, granite) = (setup.plan.ground.magma, setup.plan.ground.granite)
    @design = Design { flow: setup.flow, round: setup.round, magma, granite }
  }
}

pub fn Notebook.has_won(self, park: Park) -> Bool { @won.has(park.name) }

pub fn Notebook.record_win(edit self, park: Park) {
  if not @has_won(park) { @won.push(park.name) }
}
