.person { width: 34rem }
.remove { margin-right: auto; color: var(--destructive) }
.when { display: flex; flex-flow: row wrap; gap: 0.5rem 1.5rem; align-items: center }
.when :global(label:has([type=date])) { flex-basis: 100% }

.day { display: grid; grid-template-columns: 7.5rem 1fr 1fr auto; gap: 0.5rem; align-items: center; min-height: 2.6rem }
.day > * { min-width: 0; margin: 0 }

@media (max-width: 34rem) {
  .day { grid-template-columns: 1fr 1fr; padding-block: 0.4rem; border-top: 1px solid var(--border) }
  .day > input { order: 1 }
}
