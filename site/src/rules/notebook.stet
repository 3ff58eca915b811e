// What's kept between visits.
import json { Json }
import ./parks { Park }
import ./steps
import ./trial { Setup }

// Parks go by their names here, so that one that's added or dropped spoils nothing else.
pub data Notebook { routes: Map<Text, List<Text>> = Map(), won: List<Text> = [] }
pub Notebook is Json

pub fn Notebook.setup(self, park: Park) -> Setup {
  fresh = park.fresh_setup()
  routes = @routes.get(park.name) else return fresh
  Setup { ..fresh, plan: steps.to_plan(fresh.plan.ground, routes) }
}

pub fn Notebook.record(edit self, park: Park, setup: Setup) {
  @routes[park.name] = steps.of_plan(setup.plan)
}

pub fn Notebook.has_won(self, park: Park) -> Bool { @won.has(park.name) }

pub fn Notebook.record_win(edit self, park: Park) {
  if not @has_won(park) { @won.push(park.name) }
}
