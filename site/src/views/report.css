.report { display: grid; grid-template-columns: minmax(0, 6fr) minmax(0, 5fr); align-items: start; gap: 16px; max-width: 72rem; margin-inline: auto; }
header { display: flex; flex-wrap: wrap; grid-column: 1 / -1; align-items: center; justify-content: space-between; gap: 12px; }
header h2 { font-size: 2rem; }
header p { margin: 0; overflow-wrap: anywhere; }

.figures { display: grid; grid-column: 1 / -1; grid-template-columns: repeat(auto-fit, minmax(9.5rem, 1fr)); gap: 12px; margin: 0; }
.figures .panel { flex-direction: column-reverse; justify-content: flex-end; gap: 0; }
.figures .panel:first-child { border-color: transparent; background: var(--awning); color: #fff; }
dd { margin: 0; font-size: 2.5rem; font-weight: 700; line-height: 1.15; }
dd.long { font-size: 1.4rem; line-height: 2.05; }
dt { font-weight: 400; color: inherit; opacity: .8; }

.foods p { font-size: .875rem; }
.foods :global(td.wrap) { min-width: 0; overflow-wrap: anywhere; }

/* A heading's button reaches 6px past its text. */
.foods :global(tr > :last-child) { padding-inline-end: 6px; }
ol { margin: 0; padding: 0; list-style: none; }
li { display: flex; align-items: baseline; gap: 8px; margin: 0; padding-block: 7px; border-top: 1px solid var(--border); font-size: .9375rem; }
li::before { flex: none; width: 10px; height: 10px; border-radius: 3px; background: var(--group); content: ""; }
li span { flex: 1; }
li small { color: var(--muted-foreground); white-space: nowrap; }

@media (max-width: 60rem), print {
  .report { grid-template-columns: minmax(0, 1fr); }
}

@media (max-width: 34rem) {
  .figures .panel:first-child { grid-column: span 2; }
  .foods :global(tr > :nth-child(2)) { display: none; }
  .foods :global(table) { font-size: .875rem; }
  .foods :global(:is(th, td)) { padding-inline: 0 6px; }
  li { flex-wrap: wrap; gap: 0 8px; }
  li small { width: 100%; padding-left: 18px; }
}

@media print {
  .figures { grid-template-columns: repeat(auto-fit, minmax(7.5rem, 1fr)); }
  .figures .panel:first-child { border-color: var(--border); background: none; color: inherit; }
}
