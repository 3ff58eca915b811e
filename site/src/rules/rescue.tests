import ./geyser { order_of }
import ./helpers { square }
import ./steps

test "a notebook reads back as it was written" (notebook: Notebook) {
  expect read(json.encode(notebook)) == notebook
}

test "whatever stands in place of the design, the stars and the routes are kept" (
  notebook: Notebook,
  damage: json.Sample,
) {
  text =
    json.fill(`{"routes": ?, "won": ?, "design": ?}`, notebook.routes, notebook.won, damage.tree())

  // With no stars or routes there may be nothing to rescue, and then the page starts blank.
  found = read(text) else Notebook {}
  expect found.routes == notebook.routes and found.won == notebook.won
}

test "a park whose routes are damaged is as new, and nothing else is lost" (
  notebook: Notebook,
  park: Park,
  damage: json.Sample,
) {
  sample = json.fill("?", damage.tree())
  damaged = each(sample, `{"twice": 1, "twice": ` + sample + "}")
  if damaged.starts_with("[") { return }

  var intact = copy notebook
  intact.routes.retain((name, _) => name != park.name)
  routes = intact.routes.map((name, saved) => "{json.encode(name)}: {json.encode(saved)}")
  text = `{"routes": {`
    + (routes + ["\"{park.name}\": {damaged}"]).join(", ")
    + "}, "
    + `"won": `
    + json.encode(intact.won)
    + `, "won_with_help": `
    + json.encode(intact.won_with_help)
    + `, "chalked": `
    + json.encode(intact.chalked)
    + `, "design": `
    + json.encode(intact.design)
    + "}"
  expect read(text) == if intact == Notebook {} { none } else { some(intact) }
}

fn design_in(fields: Str) -> Design? { read(`{"design": {` + fields + "}}")?.design }

test "each part of a design that can't be read is lost alone" {
  rocks = `"magma": [{"column": 15, "row": 0}, {"column": 1, "row": 2}], "granite": 7`
  mended = Design { flow: 10, round: order_of("ssB"), magma: [square(1, 2)], granite: [] }

  flow = each("0", "21", "-1", "2.5", "null", `"5"`)
  expect design_in(`"flow": ` + flow + `, "round": ["big"], ` + rocks)
    == Design { ..mended, round: [:big] }

  round = each("[]", `["big", "huge"]`, json.encode(order_of("BBBBBBB")), "3")
  expect design_in(`"flow": 20, "round": ` + round + ", " + rocks) == Design { ..mended, flow: 20 }
}

test "a star or a route that can't be read is lost alone" {
  text = `{"routes": {"drought": [4, "UU"], "upstaged": 0}, "won": [null, "drought"]}`
  found = read(text) else panic("nothing was read")
  expect found.won == ["drought"] and found.design is none
  expect steps.of_plan(found.setup(:drought).plan) == ["", "UU"]
  expect found.setup(:upstaged) == Park.upstaged.fresh_setup()
}

test "a name that was saved twice costs no star" {
  text = `{"routes": {"drought": ["U"], "drought": ["L"]}, "won": ["drought"]}`
  found = read(text) else panic("nothing was read")
  expect found.won == ["drought"] and found.routes.get("drought") == ["L"]
}

test "the first park still has the ranger's channel if its routes can't be read" {
  setup = read(`{"routes": {"opening_day": 0}, "won": ["drought"]}`)?.setup(:opening_day)
  expect setup == Park.opening_day.fresh_setup()
}

test "a design is kept even if its routes are lost" {
  text = `{"routes": 0, "design": {"flow": 3, "round": ["big"], "magma": [], "granite": []}}`
  setup = read(text)?.setup(:your_own) else panic("nothing was read")
  expect setup.flow == 3 and setup.round == [:big] and setup.plan.ground.magma.is_empty()
}

test "damage to the silver stars or the chalked plans costs no gold star" {
  found = read(`{"won": ["drought"], "won_with_help": 7, "chalked": [{"park": 7}]}`)
  expect found?.star(:drought) == :gold
}

expect read(each("", `{"won": ["drought"`)) is none

test "JSON that has nothing to rescue isn't read as a blank notebook" {
  text = each(
    "null",
    "7",
    "[]",
    `["drought"]`,
    `{"stars": ["drought"]}`,
    `{"won": "drought", "routes": 7}`,
    `{"won": [], "routes": {"opening_day": 0}}`,
    `{"won": [7], "routes": {"drought": [4]}, "design": {"flow": 0, "magma": [7]}}`,
  )

  expect read(text) is none
}

expect read(each("\{}", json.encode(Notebook {}))) == Notebook {}

test "any one part that can be read is enough for a rescue" {
  part = each(
    `"won": [7, "drought"]`,
    `"won_with_help": [7, "drought"]`,
    `"chalked": [7, {"park": "drought", "small": [], "big": []}]`,
    `"routes": {"drought": [4, "U"]}`,
    `"routes": {"opening_day": []}, "won": 7`,
    `"design": {"flow": 3}`,
    `"design": {"round": ["big"]}`,
    `"design": {"magma": [{"column": 1, "row": 2}]}`,
    `"design": {"granite": [{"column": 1, "row": 2}]}`,
  )

  expect read("\{{part}}") is some(found) and found != Notebook {}
}
