// The button that asks the ranger for help, and what comes of it.
import icons { Icon }
import ../state/game
import ../state/hints
import ./controls { IconButton }

// It takes the focus from any of its buttons that goes away.
pub view Hint() {
  live has_words = hints.is_thinking or hints.shown is not none

  <div
    class="hint"
    class.open={@has_words}
    role="group"
    aria-label="The ranger’s help"
    tabindex="-1"
  >
    <p class="answer" aria-live="polite" aria-atomic="true">
      if hints.is_thinking {
        "The ranger is thinking…"
      } else if hints.shown is some(answer) {
        {answer.words()}
      }
    </p>
    <div class="hint-buttons">
      <button aria-keyshortcuts="H" disabled={game.digging is not none} on.click={hints.ask()}>
        <Icon name={icons.lightbulb}/>"Ask the ranger"
      </button>
      if hints.shown?.offer is not none { <NextStep/> }
      if @has_words {
        <IconButton label="Dismiss the answer" on.click={hints.dismiss()}>
          <Icon name={icons.x}/>
        </IconButton>
      }
    </div>
  </div>
}

// Both steps are one button, so that it keeps the focus. A double click or a held key takes only
// the first.
view NextStep() {
  <button
    class="primary"
    on.keydown.enter={if event.repeat { event.prevent_default() }}
    on.click={
      if hints.chalk is none {
        hints.chalk_offer()
      } else if event.click_count <= 1 {
        hints.dig_offer()
      }
    }
  >
    if hints.chalk is none { "Show me" } else { "Dig it for me" }
  </button>
}
