@import "stet/look";

@palette { color: #2a5c4b; gray: warm }

:root {
  --font-heading: "Iowan Old Style", "Palatino Linotype", Georgia, "DejaVu Serif", serif;
  --paper: #fffaee;
  --rule: #dccdae;
  --ink: #33262a;
  --faint-ink: #6b5a4e;
}

html, body, .page { background: #f1e6cf; color: var(--ink) }

/* A scroll bar that came or went during a stroke would move the ground sideways. */
html:not(:has(:modal)) { overflow-y: scroll }

/* The page is as wide as it can be while the ground and the chart both fit in the window. */
.page {
  max-width: clamp(62rem, (100dvh - 20.5rem) * 1.45 + 24rem, 96rem);
  margin: 0 auto;
  padding: 0.5rem 1rem 1rem;
}

.masthead { display: flex; align-items: center; gap: 0.25rem }
.masthead h1 { flex: 1; margin: 0; font-size: clamp(1.05rem, 4.2vw, 1.5rem); font-weight: 700; color: #234a3e }

[role=tablist] { margin-bottom: 0.75rem; border-color: var(--rule) }
[role=tab]:not([aria-selected=true]) { color: var(--faint-ink) }
.won { display: inline-grid }
.won svg { grid-area: 1 / 1; color: #a86a00; fill: #ffc233 }
.won.silver svg { color: #5b6470; fill: #fff }
.won.silver svg + svg { fill: #7d8794 }

.park {
  display: grid;
  grid-template: "field sign" auto "field report" auto "field gauges" 1fr / minmax(0, 1fr) 22rem;
  gap: 0.75rem 1rem;
  align-items: start;
}

.field {
  grid-area: field;
  overflow: hidden;
  border-radius: 12px;
  background: var(--paper);
  box-shadow: 0 0 0 1px var(--rule), 0 4px 14px #4a32141f;
}

canvas { display: block; width: 100% }
#chart { height: 184px }
#cutaway { aspect-ratio: 900 / 620; cursor: crosshair; touch-action: none; user-select: none }
#cutaway:focus-visible { outline: 3px solid #ffc233; outline-offset: -3px }

.for-small { --geyser: #0b7a6b }
.for-big { --geyser: #7040a8 }

.panel {
  padding: 0.65rem 0.75rem;
  border-radius: 10px;
  background: var(--paper);
  box-shadow: 0 0 0 1px var(--rule);
  font-size: 0.85rem;
}
.panel h2 { font-size: 1rem; font-weight: 700 }
.panel p, .panel dt { color: var(--faint-ink) }
.panel dd { margin: 0; font-weight: 600; font-variant-numeric: tabular-nums }

.gauges {
  grid-area: gauges;
  display: grid;
  grid-template-columns: repeat(2, minmax(0, 1fr));
  gap: 0.75rem;
}
.geyser { border-top: 4px solid var(--geyser) }
.geyser h2 { color: var(--geyser) }
.geyser dl { display: grid; grid-template-columns: auto auto; gap: 0.1rem 0; white-space: nowrap }
.geyser dd { text-align: end }

.meters {
  display: grid;
  grid-template-columns: 1fr 3.6rem;
  align-items: center;
  margin-top: 0.35rem;
  font-size: 0.78rem;
  font-variant-numeric: tabular-nums;
  text-align: end;
  white-space: nowrap;
}
.meter { height: 7px; overflow: hidden; border-radius: 4px; background: #e9dec6 }
.meter .water { height: 100%; background: #2b7fcf }
.meter .heat { height: 100%; background: #e5484d }

.ledger { grid-column: 1 / -1 }
.ledger dl { display: grid; grid-template-columns: repeat(4, 1fr); gap: 0; margin: 0.3rem 0 }
.ledger dl > div { position: relative; display: flex; flex-direction: column-reverse; text-align: center }
.ledger dd { font-size: 1.05rem }
.ledger dt { font-size: 0.75rem }
.ledger div + div::before { content: "+"; position: absolute; top: 0.15rem; left: -0.35rem }
.ledger div:nth-child(2)::before { content: "=" }

.controls {
  display: flex;
  flex-wrap: wrap;
  align-items: center;
  gap: 0.2rem;
  padding: 0.35rem 0.5rem;
  border-bottom: 1px solid var(--rule);
}
.controls .play { width: 6.2rem }
.controls input { flex: 1; min-width: 5rem; margin-inline: 0.4rem }
.clock { width: 3.2rem; font-weight: 700; font-variant-numeric: tabular-nums; text-align: end }

.tools { margin-top: 0.5rem; padding: 0.3rem; border-radius: 8px; background: var(--paper) }
.tools .segmented { display: flex }
.tools button { flex: 1 }
.tools label { flex: 1; min-width: 0; display: flex; align-items: center; white-space: nowrap }
.tools input { flex: 1; width: 0; min-width: 0 }
.tools .reset { display: flex; margin: 0.2rem 0 0 auto; color: var(--ink) }

/* The number has room for its longest words, so that the slider stays still under the thumb. */
.flow-slider { display: flex; align-items: center; margin: 0.25rem 0.5rem 0; color: var(--ink) }
.flow-slider > span { width: 9.2em; text-align: end; white-space: nowrap }

.sign {
  grid-area: sign;
  padding: 0.85rem 1.1rem;
  border-radius: 12px;
  outline: 1.5px solid #f6e3b466;
  outline-offset: -6px;
  background: repeating-linear-gradient(#573823 0 42px, #4a2e1b 42px 44px);
  box-shadow: 0 3px 8px #4a321433;
  color: #f1dfb8;
  font-size: 0.78rem;
  line-height: 1.35;
}
.sign h2 { margin-top: 0.15rem; font: 700 1.15rem / 1.25 var(--font-heading); color: #fff6dc }
.eyebrow { font-size: 0.68rem; font-weight: 700; letter-spacing: 0.14em; text-transform: uppercase }

.round { display: flex; flex-wrap: wrap; align-items: center; gap: 0.45rem; margin: 0.5rem 0 }
.round:has(button) { gap: 0.2rem }
.round button:nth-last-child(2) { margin-inline-start: auto }
.round button { padding: 0; background: #0003; color: #fff6dc }
.bead { display: block; aspect-ratio: 1; border-radius: 50% }
.bead.for-small { width: 0.95rem; background: #5fd4bd }
.bead.for-big { width: 1.7rem; background: #c9a2f2 }

/* It has room for its longest words, so that the panels below stay still. */
.report { grid-area: report; min-height: 12.25rem; display: flex; flex-direction: column; gap: 0.4rem }
.report .tip { margin: 0; padding-top: 0.4rem; border-top: 1px dashed #0003; font-style: italic }
.report > [role=status] { flex: 1; min-height: 4.5rem }
.report.mood-good { background: #e2f3d3; box-shadow: 0 0 0 2px #5d9443; color: #24511a }
.report.mood-bad { background: #fde6df; box-shadow: 0 0 0 1px #e0a093; color: #9c2a1e }

.hint { color: var(--ink); outline: none }
.hint.open .answer { margin-bottom: 0.3rem; padding-top: 0.4rem; border-top: 1px dashed #0003; color: var(--ink) }
.hint-buttons { display: flex; flex-wrap: wrap; gap: 0.3rem }
.hint-buttons .icon { margin-inline-start: auto }

/* In one column, the field comes apart so that the verdict is seen with the cutaway. The verdict
   stays below it, where a change of words can't move the ground under a finger. */
@media (width < 58rem) {
  .page { padding-inline: 0.5rem }
  .park { grid-template: "sign" "cutaway" "controls" "report" "chart" "gauges" / minmax(0, 1fr); gap: 0.5rem }

  /* Your Park's taller sign leaves no room for the controls in between. */
  .park:has(.tools) { grid-template-areas: "sign" "cutaway" "report" "controls" "chart" "gauges" }

  .field { display: contents }
  .field > * { border-radius: 10px; background: var(--paper); box-shadow: 0 0 0 1px var(--rule) }
  #cutaway { grid-area: cutaway }
  .controls { grid-area: controls; border: none }
  #chart { grid-area: chart }
}

/* On a phone, everything is packed closer, so that the cutaway, the verdict and the ranger's answer fit
   on the screen together. */
@media (width < 34rem) {
  .page { padding-top: 0 }

  [role=tablist] { flex-wrap: wrap; gap: 0 0.9rem; margin-bottom: 0.4rem; margin-inline-end: -0.5rem; padding-inline-end: 0.7rem }
  [role=tab] { position: relative; min-height: 2.75rem; font-size: 0.82rem }

  /* A star sits in the gap after its tab, so that winning it can't add a row and move the cutaway. */
  .won { position: absolute; inset-inline-start: 100%; translate: 0 -0.45rem }
  .won svg { width: 0.7rem }

  .park { gap: 0.4rem }
  .sign { padding-block: 0.6rem }
  .round { margin-block: 0.25rem }
  .geyser { padding-inline: 0.55rem; font-size: 0.8rem }

  /* The time's slider gets a row of its own. */
  .controls { gap: 0.2rem 0 }
  .controls .play { flex: 1; padding-inline: 0 }
  .controls input { order: 1; flex-basis: 90% }

  /* "Next park" goes beside the verdict, and the answer takes the tip's place. */
  .report { min-height: 10rem; display: grid; grid-template: 1fr / 1fr auto; gap: 0.25rem 0; padding-block: 0.4rem; line-height: 1.25 }
  .report > [role=status] { min-height: 3.45rem }
  .report h2 { margin: 0; line-height: 1.25 }
  .report p { line-height: inherit }
  .report > button { align-self: center }
  .report .tip, .hint { grid-column: 1 / -1 }
  .report .tip, .hint.open .answer { padding-top: 0.25rem }
  .report:has(.hint.open) .tip { display: none }
}

/* A finger on the cutaway digs, and can't scroll. So on a screen that's held sideways, the cutaway fits
   with its buttons, and leaves room for a swipe on each side. Upright, there's room above or below it. */
@media (any-pointer: coarse) and (orientation: landscape) {
  #cutaway { max-width: min((100svh - 3.5rem) * 900 / 620, 100vw - 6rem); margin-inline: auto }
}

/* The second tap of a double tap can land well away from the first. */
.shield { position: fixed; z-index: 1; width: 2rem; aspect-ratio: 1; translate: -50% -50% }
@media (any-pointer: coarse) { .shield { width: 5.5rem } }

dialog.help { width: min(50rem, 100vw - 1.5rem); max-width: none; background: var(--paper) }
.help h2 { font: 700 1.4rem var(--font-heading); outline: none }
.help p { margin-bottom: 0.7rem }
