// A puzzle in which the player digs channels, so that two geysers erupt in a promised order.
import widgets/toasts
import widgets/tooltips
import ./rules/geyser { Geyser }
import ./views/controls { Controls }
import ./views/cutaway { Cutaway }
import ./views/gauges { GeyserCard, Ledger }
import ./views/ranger { RangerReport, Sign }
import ./views/strip_chart { StripChart }

view Page() {
  <div class="page light">
    <header class="masthead"><h1>"Plumbing for Two Geysers"</h1></header>
    <main class="park">
      <Sign/>
      <div class="field"><Cutaway/><Controls/><StripChart/></div>
      <RangerReport/>
      <div class="gauges">
        for geyser in Geyser.all { <GeyserCard geyser={geyser}/> }
        <Ledger/>
      </div>
    </main>
    <toasts.ToastList/>
    <tooltips.Tooltips/>
  </div>
}
