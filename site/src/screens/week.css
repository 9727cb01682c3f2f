#week { margin-bottom: -0.5rem; scroll-margin-top: 1rem }

.filter { display: flex; flex-wrap: wrap; gap: 0.3rem }
.filter button { gap: 0.3rem; border: 1px solid var(--border); background: var(--card); min-height: 0; padding: 0.25rem 0.6rem; border-radius: 1rem; font-size: 0.85rem }
.filter small { color: inherit; opacity: 0.8 }
.filter [aria-pressed=true] { border-color: var(--primary); background: var(--primary); color: var(--primary-foreground) }

.days, .gaps { display: grid; grid-template-columns: repeat(auto-fill, minmax(min(22rem, 100%), 1fr)); gap: 0.75rem }

.gaps { margin: -0.5rem 0 0; padding: 0 }
.gaps li { display: flex; gap: 1rem; align-items: center; margin: 0; padding-block: 0.8rem }
.gaps strong { min-width: 2.5rem; font: 600 2.2rem var(--font-heading); text-align: center }
.gaps button { font-weight: 600 }
.gaps p { font-size: 0.875rem }
