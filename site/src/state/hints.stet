// The ranger's answer to a player who has asked for help.
import worker
import ../rules/answer { Answer }
import ../rules/plan { Plan }
import ../rules/sketch
import ../rules/trial { Setup }
import ./game

// The rest of the ranger's ten seconds are for thinking.
const longest_wait_for_worker = 2s

var latest: Answer? = none
var is_chalked = false

// An offer outlasts a stroke that only passes through it, since that may yet be dropped.
pub live shown: Answer? =
  @latest?.carried_to(if @latest?.offer is none { game.setup } else { game.settled })

live is_stale = @latest is not none and @shown is none
pub live is_thinking = think.running

pub live chalk: Plan? = if @is_chalked { @shown?.offer?.plan } else { none }
pub live marks = @chalk.map(chalk => sketch.marks(chalk, game.setup.plan)) else []
pub live struck_out = @chalk.map(chalk => sketch.struck_out(chalk, game.setup.plan)) else []

pub fn ask() {
  claim never uses game.save

  if game.digging is not none { return }
  dismiss()
  think(game.settled)
}

// If the worker can't be loaded in time, the page has to stop and think for itself.
action think(asked: Setup) {
  restart if running

  claim never uses game.save

  found = if await is_worker_ready() { await worker.run(() => Answer(asked)) } else { none }
  @latest = found else Answer(asked)
}

// It times an empty job, so that a worker isn't given up on just because its question is hard.
fn is_worker_ready() -> Bool {
  await race(
    () => await worker.run(() => true) else false,
    () => {
      await sleep(longest_wait_for_worker)
      false
    },
  )
}

pub fn chalk_offer() {
  claim never uses game.save

  offer = @shown?.offer else return
  game.record_chalk(offer.plan)
  @is_chalked = true
}

pub fn dig_offer() {
  if @is_chalked and @shown?.offer is some(offer) { game.dig_offer(offer) }
}

pub fn dismiss() {
  claim never uses game.save

  think.stop()
  @latest = none
  @is_chalked = false
}

// An answer that has gone doesn't come back, even if Undo brings back the park that it was for.
task forget_stale_answer {
  run while @is_stale

  dismiss()
}

task drop_outdated_question {
  restart on game.setup

  think.stop()
}

// Two parks can be alike in everything else.
task leave_answer_behind {
  restart on game.park

  dismiss()
}
