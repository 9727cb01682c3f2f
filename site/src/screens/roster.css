.who { display: grid; justify-items: start; padding-block: 0.2rem }
.who button { font-weight: 600 }

.shift { display: inline-flex; gap: 0.25rem; align-items: center; padding: 0.2rem 0.5rem; border-radius: 6px; background: var(--selected); font-size: 0.85rem; white-space: nowrap }
.shift span { display: flex }
