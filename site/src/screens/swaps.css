.swaps { display: grid; grid-template-columns: 20rem minmax(0, 1fr); gap: 1.25rem; align-items: start }
.choices, ol { display: grid; gap: 0.5rem; margin: 0; padding: 0; list-style: none }
li { margin: 0 }

li button { display: flex; gap: 0.75rem; justify-content: start; align-items: center; width: 100%; padding: 0.7rem 0.9rem; text-align: start }
li button:hover { border-color: var(--primary) }
li [aria-pressed=true] { border-color: var(--primary); box-shadow: inset 0 0 0 1px var(--primary) }
li strong { min-width: 3rem; font: 600 1.6rem var(--font-heading) }
li .muted { font-size: 0.85rem }

@media (max-width: 52rem) {
  .swaps { grid-template-columns: minmax(0, 1fr) }
}
