// The park's clock. The whole day is worked out in advance, so playing it only moves a playhead.
import ../rules/day { Minute, day_minutes }
import ../rules/geyser { Geyser }
import ./game
import ./sound

const minutes_a_second = 24.0
const fast_forward = 4.0

// This has a fraction, so that things move smoothly between one minute and the next.
pub var playhead = 0.0
pub var is_playing = false
pub var is_fast = false

pub live minute: Minute = @playhead.floor().to_int_clamped(0, day_minutes)
pub live is_over = @minute == day_minutes
pub live basin = game.trial.day.basins[@minute]
pub live can_play = Geyser.all.any(geyser => game.setup.plan.is_connected(geyser))

// Nobody is told that the promise was kept without getting the park's star.
tested claim if @is_over and game.trial.verdict == :kept { game.star(game.park) is not none }

// Any change to the park makes it a different day, which starts again from dawn.
task begin_new_day {
  restart on game.park, game.setup

  @playhead = 0.0
  @is_playing = @can_play and not prefers_stillness()
}

task keep_time {
  run while @is_playing and game.digging is none

  var last_frame = await Window.next_frame()
  loop {
    now = await Window.next_frame()

    // A hidden tab gets no frames, so a long gap counts as a short one.
    seconds = min(now - last_frame, 250.0) / 1000.0
    last_frame = now
    play_on(seconds)
  }
}

fn play_on(seconds: F64) {
  earlier = @minute
  move_to(@playhead + seconds * minutes_a_second * (if @is_fast { fast_forward } else { 1.0 }))
  for passed in earlier + 1..=@minute {
    if game.trial.day.basins[passed].fired is some(geyser) { sound.erupt(geyser) }
  }
}

pub fn prefers_stillness() -> Bool { Window.matches_media("(prefers-reduced-motion: reduce)") }

fn move_to(time: F64) {
  @playhead = time.clamp(0.0, F64(day_minutes))
  if @is_over {
    @is_playing = false
    game.close_park()
  }
}

// The clock stands still during a stroke, so working its controls finishes any that's under way.
pub fn play_or_pause() {
  game.finish_stroke()
  if @is_over { @playhead = 0.0 }
  @is_playing = @can_play and not @is_playing
}

pub fn toggle_speed() { @is_fast = not @is_fast }

pub fn seek(time: Int) {
  if not @can_play { return }
  game.finish_stroke()
  @is_playing = false
  move_to(F64(time))
}
