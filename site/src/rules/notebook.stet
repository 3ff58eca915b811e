// What's kept between visits.
import json { Json }
import ./basin { Flow }
import ./geyser { Geyser }
import ./ground { Square }
import ./parks { Park }
import ./promise { Round }
import ./steps
import ./trial { Setup }

// The player's own park, apart from its channels.
pub data Design { flow: Flow, round: Round, magma: List<Square>, granite: List<Square> }
pub Design is Json

// Parks go by their names here, so that one that's added or dropped spoils nothing else.
pub data Notebook {
  routes: Map<Text, List<Text>> = Map(),
  won: List<Text> = [],
  design: Design? = none,
}

pub Notebook is Json

// Saved text may have been damaged, or written by another version. Only the parts that can't be
// read are lost, so that a bad design doesn't take the stars with it.
pub fn read(text: Str) -> Notebook? {
  if json.try_decode<Notebook>(text) is some(whole) { return whole }

  doc = json.parse(text) catch _ { return none }
  var notebook = Notebook {
    won: readable_items<Text>(doc.at("won")),
    design: salvage_design(doc.at("design")),
  }

  for park in doc.at("routes").as_object() else json.no_members {
    notebook.routes[park.name] = items(park.value).map(route => Text(route.as_text() else ""))
  }

  notebook
}

// A flow or a round that the workshop wouldn't allow goes back to what the park began with.
fn salvage_design(saved: json.Node) -> Design? {
  if saved.as_object() is none { return none }
  fresh = Park.your_own.fresh_setup()
  Design {
    flow: Flow.of(saved.at("flow").as_int() else 0) else fresh.flow,
    round: Round.of(saved.at("round").decode<List<Geyser>>() catch _ { [] }) else fresh.round,
    magma: readable_items<Square>(saved.at("magma")),
    granite: readable_items<Square>(saved.at("granite")),
  }
}

fn items(list: json.Node) -> List<json.Node> { (list.as_list() else json.no_items).list() }

fn readable_items<T: Json + Owned>(list: json.Node) -> List<T> {
  items(list).filter_map(item => some(item.decode<T>()) catch _ { none })
}

pub fn Notebook.setup(self, park: Park) -> Setup {
  fresh = park.fresh_setup()
  routes = @routes.get(park.name) else return fresh
  if park == :your_own and @design is some(design) {
    ground = fresh.plan.ground.with_rocks(design.magma, design.granite)
    return Setup { plan: steps.to_plan(ground, routes), flow: design.flow, round: design.round }
  }

  Setup { ..fresh, plan: steps.to_plan(fresh.plan.ground, routes) }
}

pub fn Notebook.record(edit self, park: Park, setup: Setup) {
  @routes[park.name] = steps.of_plan(setup.plan)
  if park == :your_own {
    (magma, granite) = (setup.plan.ground.magma, setup.plan.ground.granite)
    @design = Design { flow: setup.flow, round: setup.round, magma, granite }
  }
}

pub fn Notebook.has_won(self, park: Park) -> Bool { @won.has(park.name) }

pub fn Notebook.record_win(edit self, park: Park) {
  if not @has_won(park) { @won.push(park.name) }
}
