.headlines { display: grid; grid-template-columns: repeat(auto-fit, minmax(min(14rem, 100%), 1fr)); gap: 0.75rem }

button { display: flex; flex-direction: column; gap: 0.15rem; align-items: stretch; justify-content: start; padding: 0.9rem 1rem; text-align: start; white-space: normal; print-color-adjust: exact }
button:hover { border-color: var(--primary) }
small { display: flex; align-items: center; justify-content: space-between; color: var(--primary-text); font-weight: 600 }
b { font: 600 1.65rem/1.2 var(--font-heading); overflow-wrap: anywhere }
span { font-size: 0.92rem }

.gap small { color: var(--uncovered) }
.best { border-color: var(--bar); background: var(--bar); color: #fff }
.best small { color: #a8dcd7 }
