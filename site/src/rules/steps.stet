// Routes written as steps from the spring, such as "LLUU", which is how they're saved.
import ./ground { Ground, Square }
import ./plan { Plan, Slot, slots }

table Direction | letter: Str | across: Int | down: Int {
  west          | "L"         | -1          | 0
  east          | "R"         | 1           | 0
  upward        | "U"         | 0           | -1
  downward      | "D"         | 0           | 1
}

// Each letter is the step to that square of the route from the one before.
spec fn spells(letters: Str, plan: Plan, slot: Slot) -> Bool {
  route = plan.routes[slot]
  letters.size == route.size and every i in 0..route.size {
    letters[i] == letter_for(if i == 0 { plan.ground.spring } else { route[i - 1] }, route[i])
  }
}

spec fn letter_for(from: Square, to: Square) -> u8 {
  if to.row == from.row {
    if to.column < from.column { 'L' } else { 'R' }
  } else {
    if to.row < from.row { 'U' } else { 'D' }
  }
}

// Saving a plan and reading it back gives the same channels.
pub proof fn reads_back(plan: Plan) {
  claim if of_plan(plan) returns routes and to_plan(plan.ground, routes) returns found {
    found == plan
  }
}

// Each route is dug as far as it legally goes, so no saved text can make a bad plan.
pub fn to_plan(ground: Ground, routes: [Text]) -> Plan {
  claim result.ground == ground
  claim every saved: Plan {
    if saved.ground == ground
        and routes.size == 2
        and spells(routes[0], saved, 0)
        and spells(routes[1], saved, 1) {
      result == saved
    }
  }

  var plan = Plan(ground)
  if routes.get(0) is some(letters) { follow(edit plan, 0, letters) }
  if routes.get(1) is some(letters) { follow(edit plan, 1, letters) }
  plan
}

fn follow(edit plan: Plan, slot: Slot, letters: Str) {
  proved require plan.routes[slot].is_empty()
  claim plan.ground == old plan.ground and plan.routes[1 - slot] == old plan.routes[1 - slot]
  claim every saved: Plan {
    if has_room_for(plan, saved, slot) and spells(letters, saved, slot) {
      plan.routes[slot] == saved.routes[slot]
    }
  }

  for done, letter in letters.bytes {
    invariant every saved: Plan {
      if has_room_for(plan, saved, slot) and spells(letters, saved, slot) {
        plan.routes[slot] == saved.routes[slot][..done]
      }
    }

    direction = Direction.all.first_where(it => it.letter[0] == letter) else return
    square = plan.tip(slot).moved(direction.across, direction.down) else return
    if not plan.dig(slot, square) { return }
  }
}

spec fn has_room_for(plan: Plan, saved: Plan, slot: Slot) -> Bool {
  plan.ground == saved.ground
    and (plan.routes[1 - slot].is_empty() or plan.routes[1 - slot] == saved.routes[1 - slot])
}

pub fn of_plan(plan: Plan) -> List<Text> {
  claim never panics
  claim result.size == 2 and spells(result[0], plan, 0) and spells(result[1], plan, 1)

  slots.map(slot => spell(plan, slot))
}

fn spell(plan: Plan, slot: Slot) -> Text {
  claim spells(result, plan, slot)

  var letters = "", previous = plan.ground.spring
  for done, square in plan.routes[slot] {
    invariant letters.size == done
    invariant previous == if done == 0 { plan.ground.spring } else { plan.routes[slot][done - 1] }

    direction = Direction.all.first_where(it => previous.moved(it.across, it.down) == square)
      else panic("a route has a gap")
    letters.add(direction.letter)
    previous = square
  }

  letters
}
