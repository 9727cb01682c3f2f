.records { display: grid; grid-template-columns: 23rem minmax(0, 1fr); gap: 1rem; align-items: start }

@media (max-width: 68rem) {
  .records { grid-template-columns: minmax(0, 1fr) }
}
