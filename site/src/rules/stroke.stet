// One drag of the spade, from the press until it's let go.
import ./departure { Departure }
import ./ground { Square, steps_toward }
import ./plan { Plan, Slot, slots }

pub type Stroke {
  // The plan, with the held route ending at the spade.
  dug: Plan,
  // A stroke that starts on the spring holds no route until it moves off.
  pub readonly held: Slot? = none,
  // What the route had from the place where it was picked up. Coming back to this rejoins it.
  pub readonly tail: List<Square> = [],
  // Where the pointer was last seen. The spade may not have been able to follow it there.
  pointer: Square,
  // The plan as it was before the press.
  original: ProofOnly<Plan>,
}
  claim @dug.ground == @original.ground
  claim every slot: Slot { @held == slot or @dug.routes[slot] == @original.routes[slot] }
  // The tail is the end of the route as it was, and a finished channel is never held without one.
  claim if @held is some(slot) {
    route = @original.routes[slot]
    @tail.size <= route.size
      and @tail == route[route.size - @tail.size..]
      and if @original.is_finished(slot) { @tail.size > 0 }
  } else {
    @tail.is_empty()
  }

// A stroke can begin on the spring, on a route, or just past the end of either.
pub fn begin(plan: Plan, square: Square) -> Stroke? {
  spec is_on_plan = square == plan.ground.spring or plan.slot_at(square) is not none
  claim (result is not none) == (is_on_plan or plan.can_dig(0, square) or plan.can_dig(1, square))
  claim if result is some(stroke) { stroke.original == plan and stroke.spade() == square }
  claim if result is some(stroke) { stroke.pointer == square }

  // A press picks up the route that it's on, and no other finished one.
  claim every slot: Slot {
    if result is some(stroke) and (plan.is_finished(slot) or is_on_plan) {
      (stroke.held == slot) == plan.routes[slot].has(square)
    }
  }

  var stroke = Stroke { dug: plan, pointer: square, original: proof_only(plan) }
  if square == plan.ground.spring { return stroke }

  if plan.slot_at(square) is some(slot) {
    stroke.pick_up(slot, square)
  } else {
    reaching = slots.filter(slot => plan.can_dig(slot, square))
    stroke.held = try reaching.max_by(slot => plan.routes[slot].size)
    stroke.drag_to(square)
  }

  stroke
}

// Takes hold of a route at one of its squares, or at the spring, where all of it is left to rejoin.
fn Stroke.pick_up(edit self, slot: Slot, square: Square) {
  proved require @held is none and (square == @dug.ground.spring or @dug.routes[slot].has(square))

  position = @dug.routes[slot].find(square)
  @held = slot
  @tail = @dug.routes[slot][position else 0..]
  @dug.cut_back(slot, if position is some(at) { at + 1 } else { 0 })
}

pub fn Stroke.spade(self) -> Square {
  if @held is some(slot) { @dug.tip(slot) } else { @dug.ground.spring }
}

// The plan that letting go now would leave.
pub fn Stroke.outcome(self) -> Plan {
  claim result.ground == @original.ground
  claim every slot: Slot {
    @held == slot or result.routes[slot] == @original.routes[slot]
  }

  // It's what was dug, and then as much of the tail as can be rejoined.
  claim if @held is some(slot) {
    dug = @dug.routes[slot]
    rest = if @tail.find(@spade()) is some(joint) { @tail[joint + 1..] } else { [] }
    added = result.routes[slot].size - dug.size
    0 <= added <= rest.size
      and result.routes[slot] == dug + rest[..added]
      and (added == rest.size or not result.can_dig(slot, rest[added]))
  }

  slot = @held else return @dug
  joint = @tail.find(@spade()) else return @dug
  var joined = @dug
  for done, square in @tail[joint + 1..] {
    invariant joined.routes[slot] == @dug.routes[slot] + @tail[joint + 1..][..done]

    if not joined.dig(slot, square) { break }
  }

  joined
}

// A quick pointer skips squares, so the target may be anywhere. `chalk` is the ranger's, if there's
// any.
pub fn Stroke.drag_to(edit self, target: Square, chalk: Plan? = none) {
  claim terminates
  claim @original == old @original and @pointer == target

  // A stroke that holds a route goes on holding it, and moves its end.
  claim if old @held is some(slot) {
    @held == slot and follows_pointer(old @dug, @dug, slot, target)
  }

  // One that holds none leaves the spring.
  claim if old @held is none {
    @has_left_by(departure.choose(@original, old @pointer, target, chalk), target)
  }

  if @held is none { @leave_spring(target, chalk) }
  @pointer = target
  if @held is some(slot) { @move_spade(slot, target) }
}

// The spade follows the pointer to the next square, or back to any that the route has passed.
// However far the pointer jumps, nothing is filled in unless it lands on the route or the spring.
spec fn follows_pointer(before: Plan, after: Plan, slot: Slot, target: Square) -> Bool {
  (route, moved) = (before.routes[slot], after.routes[slot])
  if target == before.ground.spring { return moved.is_empty() }
  if route.find(target) is some(at) { return moved == route[..at + 1] }
  if before.can_dig(slot, target) { return moved == route + [target] }
  route.size <= moved.size and moved[..route.size] == route
}

// It holds just the route that the departure takes. Unless that's a new one, all of its old course
// is there to rejoin. A step to a square beside the spring digs just that square.
spec fn Stroke.has_left_by(self, chosen: Departure?, target: Square) -> Bool {
  match chosen {
    none => @held is none
    some(:along_route(slot)) => @held == slot
      and @tail == @original.routes[slot]
      and @dug.routes[slot].first() == @tail.first()
    some(:along_chalk(slot)) => @held == slot
      and @tail == @original.routes[slot]
      and if target.touches(@dug.ground.spring) { @dug.routes[slot] == [target] }
    some(:new_route(slot)) => @held == slot
      and if target.touches(@dug.ground.spring) { @dug.routes[slot] == [target] }
  }
}

fn Stroke.leave_spring(edit self, target: Square, chalk: Plan?) {
  proved require @held is none

  chosen = departure.choose(@dug, @pointer, target, chalk) else return
  match chosen {
    :along_route(slot) => @pick_up(slot, @dug.routes[slot][0])
    :along_chalk(slot) => @pick_up(slot, @dug.ground.spring)
    :new_route(slot) => {
      @held = slot
      @dug.cut_back(slot, 0)
    }
  }
}

// Backs up if the target is on the held route, and otherwise digs toward it until something is in
// the way.
fn Stroke.move_spade(edit self, slot: Slot, target: Square) {
  proved require @held == slot
  claim terminates
  claim follows_pointer(old @dug, @dug, slot, target)

  if target == @dug.ground.spring {
    @dug.cut_back(slot, 0)
  } else if @dug.routes[slot].find(target) is some(position) {
    @dug.cut_back(slot, position + 1)
  } else {
    spec before = @dug
    spec kept = before.routes[slot].size
    while @dig_toward(slot, target) {
      invariant kept <= @dug.routes[slot].size and @dug.routes[slot][..kept] == before.routes[slot]
      invariant if before.can_dig(slot, target) {
        identical(@dug, before) or @dug.routes[slot] == before.routes[slot] + [target]
      }

      decreases (@spade().column - target.column).abs() + (@spade().row - target.row).abs()
    }
  }
}

fn Stroke.dig_toward(edit self, slot: Slot, target: Square) -> Bool {
  proved require @held == slot
  claim if old @spade() == target { not result }
  claim if (old @dug).can_dig(slot, target) {
    result and @dug.routes[slot] == old @dug.routes[slot] + [target]
  }

  claim if not result { identical(self, old self) }

  for square in steps_toward(@spade(), target) {
    if @dug.dig(slot, square) { return true }
  }

  false
}

// Pressing on a channel and letting go again does it no harm.
pub proof fn a_press_changes_nothing(plan: Plan, slot: Slot, square: Square) {
  require plan.routes[slot].has(square)
  claim if begin(plan, square) is some(stroke) { stroke.outcome() == plan }

  stroke = begin(plan, square) else return
  route = plan.routes[slot]
  at = route.find(square) else return
  prove stroke.held == slot and stroke.tail == route[at..]
  prove stroke.dug.routes[slot] == route[..at + 1]
  prove stroke.tail.find(stroke.spade()) == 0
  after = stroke.outcome()
  size = after.routes[slot].size
  prove at < size <= route.size and after.routes[slot] == route[..size]
  prove after.routes[1 - slot] == plan.routes[1 - slot]
  prove if size < route.size { not after.can_dig(slot, route[size]) }
  prove if size < route.size { after.tip(slot) == route[size - 1] }
  prove if size < route.size { after.can_dig(slot, route[size]) }
  prove after.routes[slot] == route
}
