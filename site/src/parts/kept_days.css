.calendar { display: grid; grid-template-columns: auto repeat(7, minmax(0, 1fr)); gap: 4px; align-items: center }
small { color: var(--muted-foreground); font-size: 0.72rem; text-align: center }
.start { padding-right: 0.3rem; text-align: end }

.day { display: grid; place-items: center; min-width: 0; height: 2rem; min-height: 0; padding: 0; border: 1px dashed var(--input); border-radius: 6px; font-size: 0.85rem }
button:hover { background: var(--accent) }
.kept, .day[aria-pressed=true] { border: 1px solid transparent; background: color-mix(in srgb, var(--covered) 35%, var(--card)) }
