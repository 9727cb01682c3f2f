.change { display: grid; grid-template-columns: repeat(2, minmax(0, 1fr)); gap: 1rem 2.5rem; align-items: start; break-inside: avoid }
.change header { display: flex; flex-wrap: wrap; grid-column: 1 / -1; gap: 0.4rem 0.75rem; align-items: center }
header button { margin-left: auto; color: var(--destructive) }
.badge { font-size: 0.95rem }

.figures { display: grid; grid-template-columns: repeat(3, minmax(0, 1fr)); gap: 0; margin: 0; border-radius: 12px; background: var(--paper) }
.figures div { padding: 0.5rem 0.8rem }
.figures dt, .figures dd { margin: 0; font-size: 0.85rem }
.figures dd { font: 600 1.5rem/1.2 var(--font-heading) }

@media (max-width: 52rem) {
  .change { grid-template-columns: minmax(0, 1fr) }
}
