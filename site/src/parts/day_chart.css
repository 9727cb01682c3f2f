figure { display: flex; flex-direction: column; gap: 0; margin: 0; padding: 0.85rem 1rem 0.6rem; break-inside: avoid; print-color-adjust: exact }
figcaption { display: flex; flex-wrap: wrap; gap: 0 0.6rem; align-items: baseline; margin: 0 0 0.4rem; color: var(--foreground); font-size: 0.82rem }
figcaption strong { margin-left: auto }

.piles { position: relative; border-bottom: 1px solid var(--input) }
.pile { position: absolute; bottom: 1px; display: flex; flex-wrap: wrap-reverse; border-radius: 4px }
.pile:hover { background: var(--accent) }

/* Each outcome has its own shape, so that none depends on color alone. */
.dot { display: block; aspect-ratio: 1; border-radius: 50%; background: var(--covered); scale: 0.74; forced-color-adjust: none }
.dot.uncovered { border-radius: 12%; background: var(--uncovered); rotate: 45deg; scale: 0.68 }
.dot.gained, .dot.lost {
  border-radius: 0;
  clip-path: polygon(33% 0, 67% 0, 67% 33%, 100% 33%, 100% 67%, 67% 67%, 67% 100%, 33% 100%, 33% 67%, 0 67%, 0 33%, 33% 33%);
  scale: 0.86;
}
.dot.gained { background: var(--gained) }
.dot.lost { background: var(--foreground); rotate: 45deg }

.shifts { display: grid; flex: 1; grid-template-columns: 100%; gap: 3px; align-content: start; margin: 0; padding: 5px 0; list-style: none }
.shifts li { overflow: hidden; margin-block: 0; border-radius: 5px; background: var(--secondary); color: var(--muted-foreground); font-size: 0.76rem; line-height: 1.3rem; text-indent: 0.45rem; text-overflow: ellipsis; white-space: nowrap }
.shifts b { color: var(--foreground); font-weight: 600 }
.shifts .marked, .shifts .marked b { background: var(--primary); color: var(--primary-foreground) }

.hours { position: relative; height: 1.2rem; color: var(--muted-foreground); font-size: 0.72rem }
.hours span { position: absolute; translate: -50%; white-space: nowrap }
.hours span:first-child { translate: 0 }
.hours .last { translate: -100% }

.legend { display: flex; flex-wrap: wrap; gap: 0.2rem 0.9rem; margin: 0; padding: 0; color: var(--muted-foreground); font-size: 0.85rem }
.legend li { display: flex; gap: 0.3rem; align-items: center; margin: 0 }
.legend .dot { width: 0.9rem }
