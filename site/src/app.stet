// A puzzle in which the player digs channels, so that two geysers erupt in a promised order.
import icons { Icon }
import widgets/dialog
import widgets/tabs
import widgets/toasts
import widgets/tooltips
import ./rules/geyser { Geyser }
import ./rules/notebook { Star }
import ./rules/parks { Park }
import ./state/commands
import ./state/game
import ./state/sound
import ./views/controls { Controls, IconButton }
import ./views/cutaway { Cutaway }
import ./views/gauges { GeyserCard, Ledger }
import ./views/help { Help }
import ./views/popups { Popups }
import ./views/ranger { RangerReport, Sign }
import ./views/steady_page { SteadyPage }
import ./views/strip_chart { StripChart }

// "Reset the park" changes nothing until the player has confirmed it.
claim before game.reset_park() { dialog.confirm returned true }

view Page() {
  <SteadyPage class="page light" on.keydown={commands.press(event)}>
    <header class="masthead">
      <h1>"Plumbing for Two Geysers"</h1>
      <IconButton label="Sound" aria-pressed={sound.is_on} on.click={sound.toggle()}>
        <Icon name={if sound.is_on { icons.volume_2 } else { icons.volume_x }}/>
      </IconButton>
      <button class="ghost" aria-label="How to play" on.click={commands.show_help(true)}>
        <Icon name={icons.book_open}/><span class="wide-only">"How to play"</span>
      </button>
    </header>
    <main>
      <ParkTabs/>
      <tabs.Panel id="parks" class="park">
        <Sign/>
        <div class="field"><Cutaway/><Controls/><StripChart/></div>
        <RangerReport/>
        <div class="gauges">
          for geyser in Geyser.all { <GeyserCard geyser={geyser}/> }
          <Ledger/>
        </div>
      </tabs.Panel>
    </main>
    <Popups>
      if commands.shows_help { <Help on.close={commands.show_help(false)}/> }
      <dialog.ConfirmDialog/>
      <toasts.ToastList/>
    </Popups>
    <tooltips.Tooltips/>
  </SteadyPage>
}

view ParkTabs() {
  <tabs.Tabs
    id="parks"
    aria-label="Parks"
    items={Park.all}
    selected={game.park}
    on.select={game.open(value)}
  >
    view label(park) {
      {park.title}
      if game.star(park) is some(star) { <StarBadge star={star}/> }
    }
  </tabs.Tabs>
}

// A silver star is only half filled, so that the two differ by more than color.
view StarBadge(star: Star) {
  label = if star == :gold { "solved" } else { "solved with help" }

  <span class="won {star.name}" role="img" aria-label={label} data-tip={label}>
    <Icon name={icons.star}/>
    if star == :silver { <Icon name={icons.star_half}/> }
  </span>
}
