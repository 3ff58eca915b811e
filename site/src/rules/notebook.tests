import ./ground { Ground, Rock }
import ./helpers { setup_with, solution, square }
import ./landscaping
import ./rescue
import ./stroke

const own_ground = Park.your_own.fresh_setup().plan.ground

fn ground_saved_with(magma: List<Square>, granite: List<Square>) -> Ground {
  var notebook = Notebook { design: Design { flow: 5, round: [:big], magma, granite } }
  notebook.routes["your_own"] = solution(:your_own)
  notebook.setup(:your_own).plan.ground
}

test "saved rock on the spring or a vent is left out, and the rest is kept" {
  covered = each(own_ground.spring, own_ground.vents.small, own_ground.vents.big)
  ground = ground_saved_with([covered, square(0, 0)], [square(1, 1), covered])
  expect ground.magma == [square(0, 0)] and ground.granite == [square(1, 1)]
}

test "a square that was saved with several rocks has one" {
  ground = ground_saved_with([square(0, 0), square(0, 0)], [square(0, 0), square(1, 1)])
  expect ground.magma == [square(0, 0)] and ground.granite == [square(1, 1)]
}

type Edit = drag(path: List<Square>) | toggle(Rock, Square) | set_flow(Flow) | set_round(Round)

// Only the player's own park has rocks, a flow and a round that can be changed.
fn edited(park: Park, setup: Setup, change: Edit) -> Setup {
  match change {
    :drag(path) => {
      plan = setup.plan
      var spade = stroke.begin(plan, path.first() else plan.ground.spring)
        else stroke.begin(plan, plan.ground.spring)
        else panic("the spring was refused")
      for target in path { spade.drag_to(target) }
      Setup { ..setup, plan: spade.outcome() }
    }
    _ if park != :your_own => setup
    :toggle(rock, at) => Setup { ..setup, plan: landscaping.toggle_rock(setup.plan, rock, at) }
    :set_flow(flow) => Setup { ..setup, flow }
    :set_round(round) => Setup { ..setup, round }
  }
}

type Edits = List<(Park, Edit)> where it.size <= 12

test "after any edits, each park is read back from the saved text just as it was left" (
  edits: Edits,
) {
  var notebook = Notebook {}, left = Park.all.map(park => park.fresh_setup())
  for (chosen, change) in edits {
    for park in [chosen, Park.your_own] {
      left[Int(park)] = edited(park, left[Int(park)], change)
      notebook.record(park, left[Int(park)])
    }

    notebook = rescue.read(json.encode(notebook)) else panic("nothing was read")
  }

  expect Park.all.map(park => notebook.setup(park)) == left
}

test "every plan that was chalked earns silver, in its own park, whichever channel was dug first" {
  (first, second) = ("UUULLLLUUU", "LLUUULLUUU")
  var notebook = Notebook {}
  for pip in [first, second, first] {
    notebook.record_chalk(:opening_day, setup_with(:opening_day, [pip, "RRURUUUURU"]).plan)
  }

  expect notebook.chalked.size == 2 and notebook.star(:opening_day) is none
  traced = setup_with(:opening_day, ["RRURUUUURU", each(first, second)]).plan
  notebook.record_win(:opening_day, traced)
  notebook.record_win(:your_own, traced)
  expect notebook.star(:opening_day) == :silver and notebook.star(:your_own) == :gold
}

test "a route that leads nowhere doesn't turn a chalked plan into the player's own" {
  var notebook = Notebook {}
  notebook.record_chalk(:your_own, setup_with(:your_own, ["LLLUUUUUU"]).plan)
  notebook.record_win(:your_own, setup_with(:your_own, ["R", "LLLUUUUUU"]).plan)
  expect notebook.star(:your_own) == :silver
}
