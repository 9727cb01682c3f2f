.person { width: 34rem }
.remove { margin-right: auto; color: var(--destructive) }

.day { display: grid; grid-template-columns: 7.5rem 1fr 1fr auto; gap: 0.5rem; align-items: center; min-height: 2.6rem }
.day > * { min-width: 0; margin: 0 }

@media (max-width: 34rem) {
  .day { grid-template-columns: 1fr 1fr; padding-block: 0.4rem; border-top: 1px solid var(--border) }
  .day > input { order: 1 }
}
