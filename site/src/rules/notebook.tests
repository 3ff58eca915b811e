import ./geyser { order_of }
import ./ground { Ground, Rock }
import ./helpers { setup_with, solution, square }
import ./landscaping
import ./stroke

const own_ground = Park.your_own.fresh_setup().plan.ground

fn ground_saved_with(magma: List<Square>, granite: List<Square>) -> Ground {
  var notebook = Notebook { design: Design { flow: 5, round: [:big], magma, granite } }
  notebook.routes["your_own"] = solution(:your_own)
  notebook.setup(:your_own).plan.ground
}

test "saved rock on the spring or a vent is left out, and the rest is kept" {
  covered = each(own_ground.spring, own_ground.vents.small, own_ground.vents.big)
  ground = ground_saved_with([covered, square(0, 0)], [square(1, 1), covered])
  expect ground.magma == [square(0, 0)] and ground.granite == [square(1, 1)]
}

test "a square that was saved with several rocks has one" {
  ground = ground_saved_with([square(0, 0), square(0, 0)], [square(0, 0), square(1, 1)])
  expect ground.magma == [square(0, 0)] and ground.granite == [square(1, 1)]
}

test "a notebook reads back as it was written" (notebook: Notebook) {
  expect read(json.encode(notebook)) == notebook
}

test "whatever stands in place of the design, the stars and the routes are kept" (
  notebook: Notebook,
  damage: json.Sample,
) {
  text =
    json.fill(`{"routes": ?, "won": ?, "design": ?}`, notebook.routes, notebook.won, damage.tree())

  // With no stars or routes there may be nothing to rescue, and then the page starts blank.
  found = read(text) else Notebook {}
  expect found.routes == notebook.routes and found.won == notebook.won
}

test "a park whose routes are damaged is as new, and nothing else is lost" (
  notebook: Notebook,
  park: Park,
  damage: json.Sample,
) {
  sample = json.fill("?", damage.tree())
  damaged = each(sample, `{"twice": 1, "twice": ` + sample + "}")
  if damaged.starts_with("[") { return }

  var intact = copy notebook
  intact.routes.retain((name, _) => name != park.name)
  routes = intact.routes.map((name, saved) => "{json.encode(name)}: {json.encode(saved)}")
  text = `{"routes": {`
    + (routes + ["\"{park.name}\": {damaged}"]).join(", ")
    + "}, "
    + `"won": `
    + json.encode(intact.won)
    + `, "won_with_help": `
    + json.encode(intact.won_with_help)
    + `, "chalked": `
    + json.encode(intact.chalked)
    + `, "design": `
    + json.encode(intact.design)
    + "}"
  expect read(text) == if intact == Notebook {} { none } else { some(intact) }
}

fn design_in(fields: Str) -> Design? { read(`{"design": {` + fields + "}}")?.design }

test "each part of a design that can't be read is lost alone" {
  rocks = `"magma": [{"column": 15, "row": 0}, {"column": 1, "row": 2}], "granite": 7`
  mended = Design { flow: 10, round: order_of("ssB"), magma: [square(1, 2)], granite: [] }

  flow = each("0", "21", "-1", "2.5", "null", `"5"`)
  expect design_in(`"flow": ` + flow + `, "round": ["big"], ` + rocks)
    == Design { ..mended, round: [:big] }

  round = each("[]", `["big", "huge"]`, json.encode(order_of("BBBBBBB")), "3")
  expect design_in(`"flow": 20, "round": ` + round + ", " + rocks) == Design { ..mended, flow: 20 }
}

test "a star or a route that can't be read is lost alone" {
  text = `{"routes": {"drought": [4, "UU"], "upstaged": 0}, "won": [null, "drought"]}`
  found = read(text) else panic("nothing was read")
  expect found.won == ["drought"] and found.design is none
  expect steps.of_plan(found.setup(:drought).plan) == ["", "UU"]
  expect found.setup(:upstaged) == Park.upstaged.fresh_setup()
}

test "a name that was saved twice costs no star" {
  text = `{"routes": {"drought": ["U"], "drought": ["L"]}, "won": ["drought"]}`
  found = read(text) else panic("nothing was read")
  expect found.won == ["drought"] and found.routes.get("drought") == ["L"]
}

test "the first park still has the ranger's channel if its routes can't be read" {
  setup = read(`{"routes": {"opening_day": 0}, "won": ["drought"]}`)?.setup(:opening_day)
  expect setup == Park.opening_day.fresh_setup()
}

expect read(each("", `{"won": ["drought"`)) is none

type Edit = drag(path: List<Square>) | toggle(Rock, Square) | set_flow(Flow) | set_round(Round)

// Only the player's own park has rocks, a flow and a round that can be changed.
fn edited(park: Park, setup: Setup, change: Edit) -> Setup {
  match change {
    :drag(path) => {
      plan = setup.plan
      var spade = stroke.begin(plan, path.first() else plan.ground.spring)
        else stroke.begin(plan, plan.ground.spring)
        else panic("the spring was refused")
      for target in path { spade.drag_to(target) }
      Setup { ..setup, plan: spade.outcome() }
    }
    _ if park != :your_own => setup
    :toggle(rock, at) => Setup { ..setup, plan: landscaping.toggle_rock(setup.plan, rock, at) }
    :set_flow(flow) => Setup { ..setup, flow }
    :set_round(round) => Setup { ..setup, round }
  }
}

type Edits = List<(Park, Edit)> where it.size <= 12

test "after any edits, each park is read back from the saved text just as it was left" (
  edits: Edits,
) {
  var notebook = Notebook {}, left = Park.all.map(park => park.fresh_setup())
  for (chosen, change) in edits {
    for park in [chosen, Park.your_own] {
      left[Int(park)] = edited(park, left[Int(park)], change)
      notebook.record(park, left[Int(park)])
    }

    notebook = read(json.encode(notebook)) else panic("nothing was read")
  }

  expect Park.all.map(park => notebook.setup(park)) == left
}

test "a design is kept even if its routes are lost" {
  text = `{"routes": 0, "design": {"flow": 3, "round": ["big"], "magma": [], "granite": []}}`
  setup = read(text)?.setup(:your_own) else panic("nothing was read")
  expect setup.flow == 3 and setup.round == [:big] and setup.plan.ground.magma.is_empty()
}

test "JSON that has nothing to rescue isn't read as a blank notebook" {
  text = each(
    "null",
    "7",
    "[]",
    `["drought"]`,
    `{"stars": ["drought"]}`,
    `{"won": "drought", "routes": 7}`,
    `{"won": [], "routes": {"opening_day": 0}}`,
    `{"won": [7], "routes": {"drought": [4]}, "design": {"flow": 0, "magma": [7]}}`,
  )

  expect read(text) is none
}

expect read(each("\{}", json.encode(Notebook {}))) == Notebook {}

test "any one part that can be read is enough for a rescue" {
  part = each(
    `"won": [7, "drought"]`,
    `"won_with_help": [7, "drought"]`,
    `"chalked": [7, {"park": "drought", "small": [], "big": []}]`,
    `"routes": {"drought": [4, "U"]}`,
    `"routes": {"opening_day": []}, "won": 7`,
    `"design": {"flow": 3}`,
    `"design": {"round": ["big"]}`,
    `"design": {"magma": [{"column": 1, "row": 2}]}`,
    `"design": {"granite": [{"column": 1, "row": 2}]}`,
  )

  expect read("\{{part}}") is some(found) and found != Notebook {}
}

test "every plan that was chalked earns silver, in its own park, whichever channel was dug first" {
  (first, second) = ("UUULLLLUUU", "LLUUULLUUU")
  var notebook = Notebook {}
  for pip in [first, second, first] {
    notebook.record_chalk(:opening_day, setup_with(:opening_day, [pip, "RRURUUUURU"]).plan)
  }

  expect notebook.chalked.size == 2 and notebook.star(:opening_day) is none
  traced = setup_with(:opening_day, ["RRURUUUURU", each(first, second)]).plan
  notebook.record_win(:opening_day, traced)
  notebook.record_win(:your_own, traced)
  expect notebook.star(:opening_day) == :silver and notebook.star(:your_own) == :gold
}

test "a route that leads nowhere doesn't turn a chalked plan into the player's own" {
  var notebook = Notebook {}
  notebook.record_chalk(:your_own, setup_with(:your_own, ["LLLUUUUUU"]).plan)
  notebook.record_win(:your_own, setup_with(:your_own, ["R", "LLLUUUUUU"]).plan)
  expect notebook.star(:your_own) == :silver
}

test "damage to the silver stars or the chalked plans costs no gold star" {
  found = read(`{"won": ["drought"], "won_with_help": 7, "chalked": [{"park": 7}]}`)
  expect found?.star(:drought) == :gold
}
