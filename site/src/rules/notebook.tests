import ./ground { Ground }
import ./helpers { solution, square }

const own_ground = Park.your_own.fresh_setup().plan.ground

fn ground_saved_with(magma: List<Square>, granite: List<Square>) -> Ground {
  var notebook = Notebook { design: Design { flow: 5, round: [:big], magma, granite } }
  notebook.routes["your_own"] = solution(:your_own)
  notebook.setup(:your_own).plan.ground
}

test "saved rock on the spring or a vent is left out, and the rest is kept" {
  covered = each(own_ground.spring, own_ground.vents.small, own_ground.vents.big)
  ground = ground_saved_with([covered, square(0, 0)], [square(1, 1), covered])
  expect ground.magma == [square(0, 0)] and ground.granite == [square(1, 1)]
}

test "a square that was saved with several rocks has one" {
  ground = ground_saved_with([square(0, 0), square(0, 0)], [square(0, 0), square(1, 1)])
  expect ground.magma == [square(0, 0)] and ground.granite == [square(1, 1)]
}
