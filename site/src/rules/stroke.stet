// One drag of the spade, from the press until it's let go.
import ./geyser { Geyser }
import ./ground { Square }
import ./plan { Plan, Slot, slots }

pub type Stroke {
  // The plan, with the held route ending at the spade.
  dug: Plan,
  // A stroke that starts on the spring holds no route until it moves off.
  pub readonly held: Slot? = none,
  // What the route had from the place where it was picked up. Coming back to this rejoins it.
  pub readonly tail: List<Square> = [],
  // Where the pointer was last seen. The spade may not have been able to follow it there.
  pointer: Square,
  // The plan as it was before the press.
  original: ProofOnly<Plan>,
}
  claim @dug.ground == @original.ground
  claim every slot: Slot { @held == slot or @dug.routes[slot] == @original.routes[slot] }
  // The tail is the end of the route as it was, and a finished channel is never held without one.
  claim if @held is some(slot) {
    route = @original.routes[slot]
    @tail.size <= route.size
      and @tail == route[route.size - @tail.size..]
      and if @original.is_finished(slot) { @tail.size > 0 }
  } else {
    @tail.is_empty()
  }

// A stroke can begin on the spring, on a route, or just past the end of either.
pub fn begin(plan: Plan, square: Square) -> Stroke? {
  spec is_on_plan = square == plan.ground.spring or plan.slot_at(square) is not none
  claim (result is not none) == (is_on_plan or plan.can_dig(0, square) or plan.can_dig(1, square))
  claim if result is some(stroke) { stroke.original == plan and stroke.spade() == square }
  claim if result is some(stroke) { stroke.pointer == square }

  // A press picks up the route that it's on, and no other finished one.
  claim every slot: Slot {
    if result is some(stroke) and (plan.is_finished(slot) or is_on_plan) {
      (stroke.held == slot) == plan.routes[slot].has(square)
    }
  }

  var stroke = Stroke { dug: plan, pointer: square, original: proof_only(plan) }
  if square == plan.ground.spring { return stroke }

  if plan.slot_at(square) is some(slot) {
    stroke.pick_up(slot, square)
  } else {
    reaching = slots.filter(slot => plan.can_dig(slot, square))
    stroke.held = try reaching.max_by(slot => plan.routes[slot].size)
    stroke.drag_to(square)
  }

  stroke
}

fn Stroke.pick_up(edit self, slot: Slot, square: Square) {
  proved require @held is none and @dug.routes[slot].has(square)

  position = @dug.routes[slot].find(square) else panic("the square isn't on that route")
  @held = slot
  @tail = @dug.routes[slot][position..]
  @dug.cut_back(slot, position + 1)
}

pub fn Stroke.spade(self) -> Square {
  if @held is some(slot) { @dug.tip(slot) } else { @dug.ground.spring }
}

// The plan that letting go now would leave.
pub fn Stroke.outcome(self) -> Plan {
  claim result.ground == @original.ground
  claim every slot: Slot {
    @held == slot or result.routes[slot] == @original.routes[slot]
  }

  // It's what was dug, and then as much of the tail as can be rejoined.
  claim if @held is some(slot) {
    dug = @dug.routes[slot]
    rest = if @tail.find(@spade()) is some(joint) { @tail[joint + 1..] } else { [] }
    added = result.routes[slot].size - dug.size
    0 <= added <= rest.size
      and result.routes[slot] == dug + rest[..added]
      and (added == rest.size or not result.can_dig(slot, rest[added]))
  }

  slot = @held else return @dug
  joint = @tail.find(@spade()) else return @dug
  var joined = @dug
  for done, square in @tail[joint + 1..] {
    invariant joined.routes[slot] == @dug.routes[slot] + @tail[joint + 1..][..done]

    if not joined.dig(slot, square) { break }
  }

  joined
}

// Backs up if the target is on the held route, and otherwise digs toward it until something is in
// the way. A quick pointer skips squares, so the target may be anywhere. `chalk` is the ranger's
// plan, if that's chalked.
pub fn Stroke.drag_to(edit self, target: Square, chalk: Plan? = none) {
  claim terminates
  claim @original == old @original and @pointer == target
  claim if old @held is not none { @held == old @held }

  // It follows the pointer to the next square, or back to any that the route has passed.
  claim if old @held is some(slot) {
    route = old @dug.routes[slot]
    (if (old @dug).can_dig(slot, target) { @dug.routes[slot] == route + [target] })
      and (if route.find(target) is some(at) { @dug.routes[slot] == route[..at + 1] })
      and (if target == @dug.ground.spring { @dug.routes[slot].is_empty() })
  }

  // However far the pointer jumps, nothing is filled in unless it lands on the route or the spring.
  claim if old @held is some(slot) and target != @dug.ground.spring {
    route = old @dug.routes[slot]
    route.has(target)
      or (route.size <= @dug.routes[slot].size and @dug.routes[slot][..route.size] == route)
  }

  // Setting off along a finished channel's chalk begins a detour, which can rejoin it anywhere.
  spec plan = old @original
  spec is_on_spring = old @held is none and old @pointer == plan.ground.spring
  claim every slot: Slot {
    if is_on_spring and follows_chalk(plan, slot, chalk, target) {
      @held == slot
        and @tail == plan.routes[slot]
        and if target.touches(plan.ground.spring) { @dug.routes[slot] == [target] }
    }
  }

  // Any other step from the spring into open ground starts a new route, unless both are finished.
  spec is_tracing = is_on_spring and any slot: Slot { follows_chalk(plan, slot, chalk, target) }
  spec is_open = plan.ground.is_diggable(target) and plan.slot_at(target) is none
  claim if old @held is none and target.touches(plan.ground.spring) and is_open and not is_tracing {
    if @held is some(slot) {
      @dug.routes[slot] == [target] and not plan.is_finished(slot)
    } else {
      plan.is_finished(0) and plan.is_finished(1)
    }
  }

  // From the spring, it takes the route that the pointer sets off straight along, or whose chalk it
  // does. It takes no other, but to make room for a new one.
  claim every slot: Slot {
    if old @held is none and plan.routes[slot].first() is some(first) {
      sets_off_along_it = is_on_spring
        and (is_in_line(plan.ground.spring, first, target)
          or follows_chalk(plan, slot, chalk, target))
      if sets_off_along_it { @held == slot } else { @held != slot or is_least_loss(plan, slot) }
    }
  }

  if @held is none { @leave_spring(target, chalk) }
  @pointer = target
  slot = @held else return

  if target == @dug.ground.spring {
    @dug.cut_back(slot, 0)
  } else if @dug.routes[slot].find(target) is some(position) {
    @dug.cut_back(slot, position + 1)
  } else {
    spec before = @dug
    while @dig_toward(slot, target) {
      invariant if before.can_dig(slot, target) {
        identical(@dug, before) or @dug.routes[slot] == before.routes[slot] + [target]
      }

      decreases (@spade().column - target.column).abs() + (@spade().row - target.row).abs()
    }
  }
}

// Going on from `from` through its neighbor `next`, without turning, would reach the target.
spec fn is_in_line(from: Square, next: Square, target: Square) -> Bool {
  next.column - from.column == (target.column - from.column).clamp(-1, 1)
    and next.row - from.row == (target.row - from.row).clamp(-1, 1)
}

// The route is a geyser's channel, and the straight way from the spring to the target begins on
// open ground that's the first square of that geyser's chalk.
spec fn follows_chalk(plan: Plan, slot: Slot, chalk: Plan?, target: Square) -> Bool {
  any geyser: Geyser {
    plan.leads_to(slot, geyser)
      and chalk is some(wanted)
      and wanted.route_to(geyser).first() is some(first)
      and first.touches(plan.ground.spring)
      and is_in_line(plan.ground.spring, first, target)
      and plan.ground.is_diggable(first)
      and plan.slot_at(first) is none
  }
}

// The route leads nowhere, and the other one is finished or is at least as long.
spec fn is_least_loss(plan: Plan, slot: Slot) -> Bool {
  not plan.is_finished(slot)
    and (plan.is_finished(1 - slot) or plan.routes[slot].size <= plan.routes[1 - slot].size)
}

fn Stroke.dig_toward(edit self, slot: Slot, target: Square) -> Bool {
  proved require @held == slot
  claim if old @spade() == target { not result }
  claim if (old @dug).can_dig(slot, target) {
    result and @dug.routes[slot] == old @dug.routes[slot] + [target]
  }

  claim if not result { identical(self, old self) }

  for square in steps_toward(@spade(), target) {
    if @dug.dig(slot, square) { return true }
  }

  false
}

fn Stroke.leave_spring(edit self, target: Square, chalk: Plan?) {
  proved require @held is none
  claim every slot: Slot {
    spring = @dug.ground.spring
    if @pointer == spring
        and (old @dug).routes[slot].first() is some(first)
        and is_in_line(spring, first, target) {
      @held == slot
    }
  }

  claim every slot: Slot {
    plan = old @dug
    is_tracing = @pointer == plan.ground.spring and follows_chalk(plan, slot, chalk, target)
    is_tracing == (@held == slot and plan.is_finished(slot) and @dug.routes[slot].is_empty())
      and if is_tracing { @tail == plan.routes[slot] }
  }

  ways = steps_toward(@spade(), target)

  // A drag that slants, or has wandered round to that side, mustn't tear up a route.
  sets_off_straight = @pointer == @dug.ground.spring and ways.size == 1
  for square in ways {
    if sets_off_straight
        and slots.first_where(it => @dug.routes[it].first() == square) is some(slot) {
      @pick_up(slot, square)
      return
    }

    is_open = @dug.ground.is_diggable(square) and @dug.slot_at(square) is none
    if is_open and sets_off_straight and chalked_slot(@dug, chalk, square) is some(slot) {
      @held = slot
      @tail = @dug.routes[slot]
      @dug.cut_back(slot, 0)
      return
    }

    if is_open and spare_slot(@dug) is some(slot) {
      @held = slot
      @dug.cut_back(slot, 0)
      return
    }
  }
}

// The finished channel of the geyser whose chalk begins at that square.
fn chalked_slot(plan: Plan, chalk: Plan?, square: Square) -> Slot? {
  claim every slot: Slot {
    (result == slot) == any geyser: Geyser {
      plan.leads_to(slot, geyser) and chalk?.route_to(geyser).first() == square
    }
  }

  wanted = try chalk
  plan.slot_of(try Geyser.all.first_where(geyser => wanted.route_to(geyser).first() == square))
}

// A new route takes the place of the shortest one that leads nowhere.
fn spare_slot(plan: Plan) -> Slot? {
  slots.filter(slot => not plan.is_finished(slot)).min_by(slot => plan.routes[slot].size)
}

// The neighbors that are nearer to the target, with the more direct one first.
fn steps_toward(from: Square, target: Square) -> List<Square> {
  claim if from == target { result.is_empty() }
  claim if from.touches(target) { result == [target] }
  claim every next: Square {
    if next.touches(from) { (result == [next]) == is_in_line(from, next, target) }
  }

  across = target.column - from.column
  down = target.row - from.row
  var steps = [from.moved(across.clamp(-1, 1), 0), from.moved(0, down.clamp(-1, 1))]
  if down.abs() > across.abs() { steps.reverse() }
  steps.filter_map(it => it).filter(square => square != from)
}

// Pressing on a channel and letting go again does it no harm.
pub proof fn a_press_changes_nothing(plan: Plan, slot: Slot, square: Square) {
  require plan.routes[slot].has(square)
  claim if begin(plan, square) is some(stroke) { stroke.outcome() == plan }

  stroke = begin(plan, square) else return
  route = plan.routes[slot]
  at = route.find(square) else return
  prove stroke.held == slot and stroke.tail == route[at..]
  prove stroke.dug.routes[slot] == route[..at + 1]
  prove stroke.tail.find(stroke.spade()) == 0
  after = stroke.outcome()
  size = after.routes[slot].size
  prove at < size <= route.size and after.routes[slot] == route[..size]
  prove after.routes[1 - slot] == plan.routes[1 - slot]
  prove if size < route.size { not after.can_dig(slot, route[size]) }
  prove if size < route.size { after.tip(slot) == route[size - 1] }
  prove if size < route.size { after.can_dig(slot, route[size]) }
  prove after.routes[slot] == route
}
