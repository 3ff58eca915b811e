// The controls that only the player's own park has.
import icons { Icon }
import ../rules/basin { Flow, strongest_flow }
import ../rules/ground { Rock }
import ../rules/landscaping
import ../rules/promise { longest_round }
import ../state/game
import ../state/spade
import ./controls { IconButton }

pub view RoundEditor() {
  for turn, geyser in game.setup.round key turn {
    <IconButton
      label="Give turn {turn + 1} to {geyser.neighbor().title}"
      on.click={game.set_round(landscaping.swap_turn(game.setup.round, turn))}
    >
      <span class="bead for-{geyser.name}"></span>
    </IconButton>
  }
  <IconButton
    label="Remove a turn"
    disabled={game.setup.round.size == 1}
    on.click={game.set_round(landscaping.shorten(game.setup.round))}
  >
    <Icon name={icons.minus}/>
  </IconButton>
  <IconButton
    label="Add a turn"
    disabled={game.setup.round.size == longest_round}
    on.click={game.set_round(landscaping.lengthen(game.setup.round))}
  >
    <Icon name={icons.plus}/>
  </IconButton>
}

pub view Tools() {
  <div class="tools">
    <div class="segmented" role="group" aria-label="Tool">
      <Tool rock={none}><Icon name={icons.shovel}/>"Spade"</Tool>
      <Tool rock={Rock.magma}><Icon name={icons.flame}/>"Magma"</Tool>
      <Tool rock={Rock.granite}><Icon name={icons.mountain}/>"Granite"</Tool>
    </div>
    <FlowSlider/>
    <button
      class="ghost small reset"
      disabled={not game.can_reset}
      on.click={await game.ask_to_reset()}
    >
      <Icon name={icons.trash_2}/>"Reset the park"
    </button>
  </div>
}

// The number follows the thumb, but the park changes only when that's let go, as one step for Undo.
view FlowSlider() {
  var thumb = Int(game.setup.flow)
  var interruptions = 0
  live amount = "{@thumb.with_noun("barrel", "barrels")} a minute"

  task follow_the_park {
    restart on game.setup.flow, @interruptions

    @thumb = game.setup.flow
  }

  <div class="flow-slider">
    <label>
      "Spring’s flow"
      // A touch moves the thumb even if it turns out to be a scroll. The slider is then replaced,
      // so that it can't report that as a change.
      <input
        key={@interruptions}
        type="range"
        aria-valuetext={@amount}
        min="1"
        max={strongest_flow}
        value={@thumb}
        on.input={@thumb = value}
        on.pointercancel={@interruptions += 1}
        on.change={if Flow.of(value) is some(flow) { game.set_flow(flow) }}
      />
    </label>
    <span>{@amount}</span>
  </div>
}

view Tool(rock: Rock?, children: view()) {
  <button aria-pressed={spade.rock_in_hand == rock} on.click={spade.choose(rock)}>
    children()
  </button>
}
