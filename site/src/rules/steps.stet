// Routes written as steps from the spring, such as "LLUU", which is how they're saved.
import ./ground { Ground }
import ./plan { Plan, Slot, slots }

table Direction | letter: Str | across: Int | down: Int {
  west          | "L"         | -1          | 0
  east          | "R"         | 1           | 0
  upward        | "U"         | 0           | -1
  downward      | "D"         | 0           | 1
}

// Each route is dug as far as it legally goes, so no saved text can make a bad plan.
pub fn to_plan(ground: Ground, routes: [Text]) -> Plan {
  claim result.ground == ground

  var plan = Plan(ground)
  for slot in slots {
    if routes.get(slot) is some(letters) { follow(edit plan, slot, letters) }
  }

  plan
}

fn follow(edit plan: Plan, slot: Slot, letters: Str) {
  for letter in letters.bytes {
    direction = Direction.all.first_where(it => it.letter[0] == letter) else return
    square = plan.tip(slot).moved(direction.across, direction.down) else return
    if not plan.dig(slot, square) { return }
  }
}

pub fn of_plan(plan: Plan) -> List<Text> { slots.map(slot => spell(plan, slot)) }

fn spell(plan: Plan, slot: Slot) -> Text {
  var letters = "", previous = plan.ground.spring
  for square in plan.routes[slot] {
    direction = Direction.all.first_where(it => previous.moved(it.across, it.down) == square)
      else panic("a route has a gap")
    letters.add(direction.letter)
    previous = square
  }

  letters
}
