.counter { display: grid; grid-template-columns: minmax(17rem, 20rem) minmax(0, 1fr) minmax(17rem, 23rem); gap: 16px; align-items: start; }
.door { display: grid; gap: 16px; }

.progress { grid-column: 1 / -1; flex-flow: row wrap; align-items: center; gap: 8px 24px; padding-block: 8px; }
dl { display: flex; gap: 20px; margin: 0; }
dl div { display: flex; flex-direction: row-reverse; align-items: baseline; gap: 6px; }
dd { margin: 0; font-size: 1.6rem; font-weight: 700; font-variant-numeric: tabular-nums; color: var(--tone); }
dt { font-weight: 400; color: var(--muted-foreground); white-space: nowrap; }
.served { --tone: var(--good); }
.in-line { --tone: light-dark(#b36200, #f0b455); }
.likely { --tone: var(--muted-foreground); }
.track { display: flex; flex: 1 1 8rem; height: 12px; overflow: hidden; border-radius: 6px; background: var(--muted); }
.track span { background: var(--tone); transition: flex-grow .3s; }
.track .likely { background: repeating-linear-gradient(135deg, var(--tone) 0 2px, transparent 2px 6px); opacity: .5; }
.clock { font-weight: 600; }

/* The last row takes up the height of a long line, so that no gap opens under the table. */
@media (max-width: 70rem) {
  .counter { grid-template: auto auto 1fr / minmax(16rem, 19rem) minmax(0, 1fr); }
  .door { grid-row: span 2; }
}

/* On a phone, the bag comes straight after the pad, and the line follows it. */
@media (max-width: 50rem) {
  .counter { grid-template: none / minmax(0, 1fr); gap: 12px; }
  .door { display: contents; }
  .door :global(.waiting) { order: 1; }
  .progress { justify-content: space-between; gap: 6px 12px; font-size: .875rem; }
  dl { justify-content: space-between; gap: 8px; width: 100%; }
  .track { flex-basis: 100%; }
}
