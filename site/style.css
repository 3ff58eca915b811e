@import "stet/look";

@palette { color: #2a5c4b; gray: warm }

:root {
  --font-heading: "Iowan Old Style", "Palatino Linotype", Georgia, "DejaVu Serif", serif;
  --paper: #fffaee;
  --rule: #dccdae;
  --ink: #33262a;
  --faint-ink: #6b5a4e;
}

html, body, .page { background: #f1e6cf; color: var(--ink) }

/* The page is as wide as it can be while the ground and the chart both fit in the window. */
.page {
  max-width: clamp(62rem, (100dvh - 20.5rem) * 1.45 + 24rem, 96rem);
  margin: 0 auto;
  padding: 0.5rem 1rem 1rem;
}

.masthead { display: flex; align-items: center; gap: 0.25rem }
.masthead h1 { flex: 1; font-size: clamp(1.05rem, 4.2vw, 1.5rem); font-weight: 700; color: #234a3e }

main { display: grid; grid-template-columns: minmax(0, 1fr) 22rem; gap: 0.75rem 1rem; align-items: start }

.field {
  overflow: hidden;
  border-radius: 12px;
  background: var(--paper);
  box-shadow: 0 0 0 1px var(--rule), 0 4px 14px #4a32141f;
}

canvas { display: block; width: 100% }
#chart { height: 184px }
#cutaway { aspect-ratio: 900 / 620; cursor: crosshair; touch-action: none; user-select: none }

.for-small { --geyser: #0b7a6b }
.for-big { --geyser: #7040a8 }

.panel {
  padding: 0.65rem 0.75rem;
  border-radius: 10px;
  background: var(--paper);
  box-shadow: 0 0 0 1px var(--rule);
  font-size: 0.85rem;
}
.panel h2 { font-size: 1rem; font-weight: 700 }
.panel p, .panel dt { color: var(--faint-ink) }
.panel dd { margin: 0; font-weight: 600; font-variant-numeric: tabular-nums }

.gauges { display: grid; grid-template-columns: 1fr 1fr; gap: 0.75rem }
.geyser { border-top: 4px solid var(--geyser) }
.geyser h2 { color: var(--geyser) }
.geyser dl { display: grid; grid-template-columns: auto auto; gap: 0.1rem 0; white-space: nowrap }
.geyser dd { text-align: end }

.meters {
  display: grid;
  grid-template-columns: 1fr 3.6rem;
  align-items: center;
  margin-top: 0.35rem;
  font-size: 0.78rem;
  font-variant-numeric: tabular-nums;
  text-align: end;
  white-space: nowrap;
}
.meter { height: 7px; overflow: hidden; border-radius: 4px; background: #e9dec6 }
.meter .water { height: 100%; background: #2b7fcf }
.meter .heat { height: 100%; background: #e5484d }

.ledger { grid-column: 1 / -1 }
.ledger dl { display: grid; grid-template-columns: repeat(4, 1fr); gap: 0; margin: 0.3rem 0 }
.ledger dl > div { position: relative; display: flex; flex-direction: column-reverse; text-align: center }
.ledger dd { font-size: 1.05rem }
.ledger dt { font-size: 0.75rem }
.ledger div + div::before { content: "+"; position: absolute; top: 0.15rem; left: -0.35rem }
.ledger div:nth-child(2)::before { content: "=" }

.controls {
  display: flex;
  flex-wrap: wrap;
  align-items: center;
  gap: 0.2rem;
  padding: 0.35rem 0.5rem;
  border-bottom: 1px solid var(--rule);
}
.controls .play { width: 6.2rem }
.controls input { flex: 1; min-width: 5rem; margin-inline: 0.4rem }
.clock { width: 3.2rem; font-weight: 700; font-variant-numeric: tabular-nums; text-align: end }
