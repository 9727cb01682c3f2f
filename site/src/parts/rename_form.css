.fields { display: flex; flex-wrap: wrap; gap: 0.75rem; align-items: end; max-width: 52rem }
.fields label { flex: 1 1 14rem; min-width: 0; margin: 0 }
.fields select { width: 100%; min-width: 0 }
