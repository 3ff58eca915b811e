// Which route a drag takes hold of as it leaves the spring.
import ./geyser { Geyser }
import ./ground { Square, is_in_line, steps_toward }
import ./plan { Plan, Slot, slots }

pub type Departure = along_route(Slot) | along_chalk(Slot) | new_route(Slot)

// The pointer has moved from `pointer` to `target`. `chalk` is the ranger's, if there's any.
pub fn choose(plan: Plan, pointer: Square, target: Square, chalk: Plan?) -> Departure? {
  spec is_from_spring = pointer == plan.ground.spring

  // Setting off straight along a route takes that route.
  claim every slot: Slot {
    (result == :along_route(slot)) == (is_from_spring and follows_route(plan, slot, target))
  }

  // Setting off straight along a geyser's chalk takes that geyser's finished channel.
  claim every slot: Slot {
    (result == :along_chalk(slot)) == (is_from_spring and follows_chalk(plan, slot, chalk, target))
  }

  // Any other step into open ground starts a new route, unless both are finished.
  claim if result is some(:new_route(slot)) { is_least_loss(plan, slot) }
  claim if target.touches(plan.ground.spring) and plan.ground.is_diggable(target) {
    result is not none
      or plan.slot_at(target) is not none
      or (plan.is_finished(0) and plan.is_finished(1))
  }

  ways = steps_toward(plan.ground.spring, target)

  // A drag that slants, or has wandered round to that side, mustn't tear up a route.
  if pointer == plan.ground.spring and ways is [first] {
    if slots.first_where(it => plan.routes[it].first() == first) is some(slot) {
      return :along_route(slot)
    }

    if is_open(plan, first) and chalked_slot(plan, chalk, first) is some(slot) {
      return :along_chalk(slot)
    }
  }

  if not ways.any(square => is_open(plan, square)) { return none }
  :new_route(try spare_slot(plan))
}

// The straight way from the spring to the target begins on the route's first square.
spec fn follows_route(plan: Plan, slot: Slot, target: Square) -> Bool {
  plan.routes[slot].first() is some(first) and is_in_line(plan.ground.spring, first, target)
}

// The route is a geyser's channel, and the straight way from the spring to the target begins on
// open ground that's the first square of that geyser's chalk.
spec fn follows_chalk(plan: Plan, slot: Slot, chalk: Plan?, target: Square) -> Bool {
  any geyser: Geyser {
    plan.leads_to(slot, geyser)
      and chalk?.route_to(geyser).first() is some(first)
      and first.touches(plan.ground.spring)
      and is_in_line(plan.ground.spring, first, target)
      and plan.ground.is_diggable(first)
      and plan.slot_at(first) is none
  }
}

// The route leads nowhere, and the other one is finished or is at least as long.
spec fn is_least_loss(plan: Plan, slot: Slot) -> Bool {
  not plan.is_finished(slot)
    and (plan.is_finished(1 - slot) or plan.routes[slot].size <= plan.routes[1 - slot].size)
}

fn is_open(plan: Plan, square: Square) -> Bool {
  plan.ground.is_diggable(square) and plan.slot_at(square) is none
}

// The finished channel of the geyser whose chalk begins at that square.
fn chalked_slot(plan: Plan, chalk: Plan?, square: Square) -> Slot? {
  claim every slot: Slot {
    (result == slot) == any geyser: Geyser {
      plan.leads_to(slot, geyser) and chalk?.route_to(geyser).first() == square
    }
  }

  plan.slot_of(try Geyser.all.first_where(geyser => chalk?.route_to(geyser).first() == square))
}

// A new route takes the place of the shortest one that leads nowhere.
fn spare_slot(plan: Plan) -> Slot? {
  slots.filter(slot => not plan.is_finished(slot)).min_by(slot => plan.routes[slot].size)
}
