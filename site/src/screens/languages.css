.cell { display: grid; gap: 0.1rem }
.cell b { font: 600 1.1rem var(--font-heading) }
.cell small, .cell .muted { white-space: normal }
.cell .badge { justify-self: start }

.regular { display: flex; gap: 2px; width: 12.5rem; max-width: 44vw }
.regular span { flex: 1; border-radius: 5px; color: var(--muted-foreground); font-size: 0.72rem; line-height: 1.6rem; text-align: center }
.regular .on { background: var(--primary); color: var(--primary-foreground); font-weight: 600 }

.bars { display: flex; gap: 3px; width: 9rem; max-width: 44vw; height: 2.1rem }
.bars span { display: flex; flex: 1; align-items: end; border-bottom: 1px solid var(--covered) }
.bars i { width: 100%; border-radius: 2px 2px 0 0; background: var(--covered) }
.bars .unkept { border: 1px dashed var(--border); border-radius: 2px }

.regular, .bars { print-color-adjust: exact }

@media (min-width: 64rem) {
  .panel :global(:is(th, td):nth-child(5)) { padding-left: 3.5rem }
}

/* On a tablet, the trend would otherwise scroll out of sight. Below 48rem the rows are cards. */
@media (48rem < width < 64rem) {
  .panel :global(:is(th, td)) { padding-inline: 0.4rem }
  .regular { width: 10rem }
  .bars { width: 5.5rem }
}
