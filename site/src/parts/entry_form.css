.pair { display: grid; grid-template-columns: repeat(2, minmax(0, 1fr)); gap: 0.5rem }
.pair button { flex-direction: column; gap: 0.15rem; min-height: 4rem; padding-inline: 0.4rem; font-weight: 600 }
.unhelped:enabled { background: var(--uncovered); color: var(--card) }

.advice { padding: 0.55rem 0.75rem; border-radius: var(--radius); background: var(--warning-soft); font-size: 0.92rem }
.advice.found { background: var(--success-soft) }
