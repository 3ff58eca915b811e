// The bar between the cutaway and the chart.
import icons { Icon }
import ../rules/day { clock_time, day_minutes }
import ../state/game
import ../state/playback

pub view Controls() {
  <div class="controls">
    <button
      class="primary play"
      disabled={not playback.can_play}
      on.click={playback.play_or_pause()}
    >
      if playback.is_playing {
        <Icon name={icons.pause}/>"Pause"
      } else if playback.is_over {
        <Icon name={icons.rotate_ccw}/>"Replay"
      } else {
        <Icon name={icons.play}/>"Play"
      }
    </button>
    <IconButton
      label="Fast forward"
      aria-pressed={playback.is_fast}
      on.click={playback.toggle_speed()}
    >
      <Icon name={icons.fast_forward}/>
    </IconButton>
    <IconButton
      label="Skip to closing time"
      disabled={not playback.can_play}
      on.click={playback.seek(day_minutes)}
    >
      <Icon name={icons.skip_forward}/>
    </IconButton>
    <span class="clock">{clock_time(playback.minute)}</span>
    <input
      type="range"
      aria-label="Time of day"
      aria-valuetext={clock_time(playback.minute)}
      min="0"
      max={day_minutes}
      disabled={not playback.can_play}
      value={Int(playback.minute)}
      on.input={playback.seek(value)}
    />
    <EditButtons/>
  </div>
}

pub view IconButton(label: Str, children: view(), ...button) {
  <button class="ghost icon" aria-label={label} data-tip={label} ...>children()</button>
}

view EditButtons() {
  <IconButton label="Undo" disabled={not game.history.can_undo()} on.click={game.step_back()}>
    <Icon name={icons.undo_2}/>
  </IconButton>
  <IconButton label="Redo" disabled={not game.history.can_redo()} on.click={game.step_forward()}>
    <Icon name={icons.redo_2}/>
  </IconButton>
  <IconButton label="Start over" disabled={not game.can_start_over} on.click={game.start_over()}>
    <Icon name={icons.eraser}/>
  </IconButton>
}
