// The park that's open, and what has been dug there.
import router
import storage
import extra/undo { History }
import widgets/dialog
import widgets/toasts
import ../rules/basin { Flow }
import ../rules/ground { Rock, Square }
import ../rules/landscaping
import ../rules/notebook { Notebook, Star }
import ../rules/parks { Park }
import ../rules/plan { Plan }
import ../rules/promise { Round }
import ../rules/rescue
import ../rules/stroke { Stroke }
import ../rules/trial { Setup, Trial }

live saved =
  storage.slot("notebook", Notebook {}, from_text: rescue.read, on.outside_change: catch_up())

live last_opened = storage.slot("park", Text(""))

pub var park = Park.from_name(@last_opened.value) else Park.opening_day
pub var history = History<Setup>.new()
pub var digging: Stroke? = none

// The park without any stroke that's under way.
pub live settled = @saved.value.setup(@park)

// The open park as this tab last left it, which the stroke and the history build on.
var as_left = copy @settled

// What the page shows, which includes the stroke that's under way.
pub live setup = Setup { ..@settled, plan: @digging?.outcome() else @settled.plan }
pub live trial = Trial(@setup)
pub live can_start_over = @setup != @park.started_over(@setup)
pub live can_reset = not @park.is_as_it_began(@setup)

// A stroke isn't saved until it ends, since a detour that's half dug has no vent.
task guard_unsaved_work {
  run while @setup != @settled or @saved.has_failed

  await router.ask_before_leaving("Leave without saving your channels?")
}

// A toast takes no room on the page, so the cutaway doesn't move when it goes. Only one that has a
// button goes when its task is stopped.
task report_unreadable_save {
  run while @saved.is_unreadable

  notice = "Your saved game couldn't be read, so this is a fresh one."
  _ = await toasts.show_with_button(notice, "OK", kind: :warning, duration: 0s)
}

pub fn star(which: Park) -> Star? { @saved.value.star(which) }

pub fn open(chosen: Park) {
  if chosen == @park { return }
  @park = chosen
  forget_edits()
  @last_opened.set(chosen.name)
}

// If another tab has changed the open park, a stroke or an Undo here would erase that work.
fn catch_up() {
  if @settled != @as_left { forget_edits() }
}

fn forget_edits() {
  cancel_stroke()
  @history.clear()
  @as_left = @settled
}

// The clock calls this at closing time.
pub fn close_park() {
  if @trial.verdict != :kept { return }
  (here, plan) = (@park, @setup.plan)
  @saved.change(it => it.record_win(here, plan))
}

pub fn record_chalk(chalk: Plan) {
  here = @park
  @saved.change(it => it.record_chalk(here, chalk))
}

// Returns false if there's nothing to dig from there.
pub fn begin_stroke(square: Square) -> Bool {
  @digging = stroke.begin(@settled.plan, square)
  @digging is not none
}

pub fn continue_stroke(square: Square, chalk: Plan?) {
  if edit @digging is some(digging) { digging.drag_to(square, chalk: chalk) }
}

pub fn finish_stroke() { change_to(@setup) }

pub fn cancel_stroke() { @digging = none }

pub fn start_over() { change_to(@park.started_over(@settled)) }

pub fn ask_to_reset() {
  // The claim in app.stet says when `reset_park` may be called, and this can't go around it.
  claim never uses save except [reset_park]

  is_confirmed = await dialog.confirm(
    "Reset the park?",
    detail: "Your rocks, flow and promise will go back to how they began, and your channels will be filled in. You keep your stars.",
    accept: "Reset",
    is_destructive: true,
  )

  if is_confirmed { reset_park() }
}

fn reset_park() { change_to(@park.fresh_setup()) }

pub fn toggle_rock(rock: Rock, square: Square) {
  change_to(Setup { ..@settled, plan: landscaping.toggle_rock(@settled.plan, rock, square) })
}

pub fn dig_offer(offer: Setup) {
  // "Dig it for me" never changes the rocks, the flow or the promise.
  proved require offer.has_exact_design_of(@settled)

  change_to(offer)
}

pub fn set_round(round: Round) { change_to(Setup { ..@settled, round }) }

pub fn set_flow(flow: Flow) { change_to(Setup { ..@settled, flow }) }

// Makes a change that Undo can take back.
fn change_to(take changed: Setup) {
  cancel_stroke()
  if changed == @settled { return }
  @history.record(@settled)
  save(changed)
}

// In the middle of a stroke, it's the stroke that is taken back.
pub fn step_back() {
  var earlier = copy @settled
  if @digging is none and @history.undo(edit earlier) { save(earlier) }
  cancel_stroke()
}

pub fn step_forward() {
  var later = copy @settled
  if @digging is none and @history.redo(edit later) { save(later) }
}

fn save(changed: Setup) {
  here = @park
  @saved.change(it => it.record(here, changed))
  @as_left = @settled
}
