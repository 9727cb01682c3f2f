.weekly { display: grid; gap: 0.3rem; print-color-adjust: exact }
h3 { color: var(--muted-foreground); font: 600 0.85rem var(--font-sans) }

dl { display: grid; grid-template-columns: auto minmax(2.6rem, auto) minmax(0, 1fr); gap: 0 0.7rem; margin: 0 }
dl div { display: grid; grid-column: 1 / -1; grid-template-columns: subgrid; align-items: center; height: 2.2rem }
dt, dd { margin: 0 }
.figure { font: 600 1.5rem var(--font-heading); text-align: end }
.missing { grid-column: 2 / -1; color: var(--muted-foreground); font: inherit; text-align: start }

/* What was expected is only an outline, so that the two don't differ by color alone. */
.track { position: relative; height: 100% }
.track i { position: absolute; inset-block: 0.4rem; box-shadow: inset 0 0 0 2px var(--muted-foreground); forced-color-adjust: none }
.track .result { background: var(--gained); box-shadow: none }
.track .result.negative { background: var(--uncovered) }
.zero { position: absolute; inset-block: 0; border-left: 2px solid var(--foreground); translate: -50% }
