// One drag of the spade, from the press until it's let go.
import ./ground { Square }
import ./plan { Plan, Slot, slots }

pub type Stroke {
  // The plan, with the held route ending at the spade.
  dug: Plan,
  // A stroke that starts on the spring holds no route until it moves off.
  pub readonly held: Slot? = none,
  // What the route had from the place where it was picked up. Coming back to this rejoins it.
  pub readonly tail: List<Square> = [],
}

// A stroke can begin on the spring, on a route, or just past the end of either.
pub fn begin(plan: Plan, square: Square) -> Stroke? {
  var stroke = Stroke { dug: plan }
  if square == plan.ground.spring { return stroke }

  if plan.slot_at(square) is some(slot) {
    stroke.pick_up(slot, square)
  } else {
    reaching = slots.filter(slot => plan.can_dig(slot, square))
    stroke.held = try reaching.max_by(slot => plan.routes[slot].size)
    stroke.drag_to(square)
  }

  stroke
}

fn Stroke.pick_up(edit self, slot: Slot, square: Square) {
  position = @dug.routes[slot].find(square) else panic("the square isn't on that route")
  @held = slot
  @tail = @dug.routes[slot][position..]
  @dug.cut_back(slot, position + 1)
}

pub fn Stroke.spade(self) -> Square {
  if @held is some(slot) { @dug.tip(slot) } else { @dug.ground.spring }
}

// The plan that letting go now would leave.
pub fn Stroke.outcome(self) -> Plan {
  slot = @held else return @dug
  joint = @tail.find(@spade()) else return @dug
  var joined = @dug
  for square in @tail[joint + 1..] {
    if not joined.dig(slot, square) { break }
  }

  joined
}

// Backs up if the target is on the held route, and otherwise digs toward it until something is in
// the way. A quick pointer skips squares, so the target may be anywhere.
pub fn Stroke.drag_to(edit self, target: Square) {
  if @held is none { @leave_spring(target) }
  slot = @held else return

  if target == @dug.ground.spring {
    @dug.cut_back(slot, 0)
  } else if @dug.routes[slot].find(target) is some(position) {
    @dug.cut_back(slot, position + 1)
  } else {
    while @dig_toward(slot, target) {}
  }
}

fn Stroke.dig_toward(edit self, slot: Slot, target: Square) -> Bool {
  for square in steps_toward(@spade(), target) {
    if @dug.dig(slot, square) { return true }
  }

  false
}

fn Stroke.leave_spring(edit self, target: Square) {
  ways = steps_toward(@spade(), target)
  for square in ways {
    if slots.first_where(it => @dug.routes[it].first() == square) is some(slot) {
      // A drag that only drifts to its side mustn't tear up a finished channel.
      if @dug.is_finished(slot) and ways.size > 1 { continue }
      @pick_up(slot, square)
      return
    }

    is_open = @dug.ground.is_diggable(square) and @dug.slot_at(square) is none
    if is_open and spare_slot(@dug) is some(slot) {
      @held = slot
      @dug.cut_back(slot, 0)
      return
    }
  }
}

// A new route takes the place of the shortest one that leads nowhere.
fn spare_slot(plan: Plan) -> Slot? {
  slots.filter(slot => not plan.is_finished(slot)).min_by(slot => plan.routes[slot].size)
}

// The neighbors that are nearer to the target, with the more direct one first.
fn steps_toward(from: Square, target: Square) -> List<Square> {
  across = target.column - from.column
  down = target.row - from.row
  var steps = [from.moved(across.clamp(-1, 1), 0), from.moved(0, down.clamp(-1, 1))]
  if down.abs() > across.abs() { steps.reverse() }
  steps.filter_map(it => it).filter(square => square != from)
}
