header { align-items: center }

.moves { display: grid; gap: 0.3rem; margin: 0; padding: 0; list-style: none }
.moves li { margin: 0 }

.sum { display: grid; grid-template-columns: repeat(3, minmax(0, 1fr)); gap: 0; margin: 0; overflow: hidden; border-radius: 12px; background: var(--paper) }
.sum div { display: grid; grid-row: span 3; grid-template-rows: subgrid; gap: 0; padding: 0.8rem min(1rem, 2.5vw) }
.sum div:last-child { background: var(--bar); color: #fff }
.sum dt, .sum dd { margin: 0; color: inherit; font-size: 0.85rem }
.sum dt + dd { font: 600 clamp(1.7rem, 5vw, 2.6rem)/1.2 var(--font-heading) }
.sum .is-gained { color: var(--gained) }

.replay { display: grid; grid-template-columns: repeat(auto-fit, minmax(min(19rem, 100%), 1fr)); gap: 0.75rem }

@media (max-width: 52rem) {
  h2 { scroll-margin-bottom: 80vh }
}
