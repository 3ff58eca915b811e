// The park that's open, and what has been dug there.
import ../rules/ground { Square }
import ../rules/parks { Park }
import ../rules/stroke { Stroke }
import ../rules/trial { Setup, Trial }

var settled = Park.opening_day.fresh_setup()
pub var digging: Stroke? = none

// What the page shows, which includes the stroke that's under way.
pub live setup = Setup { ..@settled, plan: @digging?.outcome() else @settled.plan }
pub live trial = Trial(@setup)

// Returns false if there's nothing to dig from there.
pub fn begin_stroke(square: Square) -> Bool {
  @digging = stroke.begin(@settled.plan, square)
  @digging is not none
}

pub fn continue_stroke(square: Square) {
  if edit @digging is some(digging) { digging.drag_to(square) }
}

pub fn finish_stroke() {
  @settled = @setup
  @digging = none
}

pub fn cancel_stroke() { @digging = none }
