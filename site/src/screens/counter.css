.counter { display: grid; grid-template-columns: minmax(0, 1fr) 23rem; grid-template-rows: auto 1fr; gap: 1.25rem; align-items: start }
.counter :global(#entry) { grid-row: span 2; scroll-margin: 1rem }

#tiles { display: grid; grid-template-columns: repeat(auto-fill, minmax(9.5rem, 1fr)); gap: 0.6rem; outline: none }
#tiles button { display: flex; flex-direction: column; gap: 0.2rem; align-items: stretch; justify-content: space-between; min-height: 5.6rem; padding: 0.75rem 0.9rem; border: 1px solid var(--border); border-radius: 14px; background: var(--card); box-shadow: 0 2px 0 var(--border); text-align: start }
#tiles button:hover { border-color: var(--primary) }
#tiles b { font: 600 1.3rem/1.15 var(--font-heading); overflow-wrap: anywhere }
#tiles span { display: flex; align-items: center; justify-content: space-between; color: var(--primary-text); white-space: nowrap }
#tiles :global(svg) { min-width: 0; flex-shrink: 1 }
#tiles [aria-pressed=true] { border-color: var(--primary); background: var(--primary); color: var(--primary-foreground) }
#tiles [aria-pressed=true] span { color: inherit }
#tiles .another { align-items: center; justify-content: center; border: 1px dashed var(--input); background: none; box-shadow: none; color: var(--muted-foreground); text-align: center }

.today time { min-width: 4.2rem }
.today li > div { flex: 1 }

@media (max-width: 52rem) {
  .counter { grid-template: none / minmax(0, 1fr) }

  /* The buttons have to stay clear of the last entry's Undo. */
  .counter :global(#entry) { scroll-margin-bottom: 5rem }
  #tiles { grid-template-columns: repeat(auto-fill, minmax(6.6rem, 1fr)); gap: 0.45rem }
  #tiles button { min-height: 4rem; padding: 0.5rem 0.6rem }
  #tiles b { font-size: 1.05rem }
  #tiles .another { font-size: 0.75rem }
}
