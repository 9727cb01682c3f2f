.top-bar, .example, main, footer { padding-inline: max(1rem, (100% - 76rem) / 2) }
main { padding-block: 1.5rem; min-height: 70vh }
footer { padding-block: 1rem 2rem; font-size: 0.875rem }

.top-bar { display: flex; flex-wrap: wrap; gap: 0 2rem; align-items: center; justify-content: space-between; background: var(--bar); color: #f7f3ea }
.name { display: flex; gap: 0.5rem; align-items: center; padding-block: 0.6rem; font: 600 1.3rem var(--font-heading) }
.name img { width: 2.2rem }

.top-bar :global([role=tablist]) { gap: 0; margin: 0; border: 0; box-shadow: none }
.top-bar :global([role=tab]) { height: 3.4rem; margin: 0; padding-inline: 1rem; border: 0; border-radius: 0; color: #bcd6d3; outline-color: #fff; outline-offset: -6px }
.top-bar :global([role=tab]:hover) { background: #ffffff14; color: #fff }
.top-bar :global([role=tab][aria-selected=true]) { box-shadow: inset 0 -3px #ff8f66; color: #fff }

.example { display: flex; flex-wrap: wrap; gap: 0.4rem 1rem; align-items: center; justify-content: space-between; padding-block: 0.45rem; background: light-dark(#f6e6b8, #3a3217); font-size: 0.9rem }
.example button { background: var(--bar); color: #fff }

@media (max-width: 52rem) {
  .top-bar :global([role=tablist]) { width: 100%; justify-content: space-between }
  .top-bar :global([role=tab]) { flex: auto; justify-content: center; height: 2.75rem; padding-inline: 0.15rem; font-size: min(0.95rem, 3.1vw) }
}

@media print {
  .top-bar, footer { display: none }
}
