@import "stet/look";

@palette { color: #2a5c4b; gray: warm }

:root {
  --font-heading: "Iowan Old Style", "Palatino Linotype", Georgia, "DejaVu Serif", serif;
  --paper: #fffaee;
  --rule: #dccdae;
  --ink: #33262a;
  --faint-ink: #6b5a4e;
}

html, body, .page { background: #f1e6cf; color: var(--ink) }

/* The page is as wide as it can be while the ground and the chart both fit in the window. */
.page {
  max-width: clamp(62rem, (100dvh - 20.5rem) * 1.45 + 24rem, 96rem);
  margin: 0 auto;
  padding: 0.5rem 1rem 1rem;
}

.masthead { display: flex; align-items: center; gap: 0.25rem }
.masthead h1 { flex: 1; font-size: clamp(1.05rem, 4.2vw, 1.5rem); font-weight: 700; color: #234a3e }

.field {
  overflow: hidden;
  border-radius: 12px;
  background: var(--paper);
  box-shadow: 0 0 0 1px var(--rule), 0 4px 14px #4a32141f;
}

canvas { display: block; width: 100% }
#cutaway { aspect-ratio: 900 / 620 }
