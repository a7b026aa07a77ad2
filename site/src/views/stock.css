.stock { display: grid; grid-template-columns: repeat(auto-fill, minmax(min(100%, 22rem), 1fr)); gap: 16px; }
section.panel { border-top: 4px solid var(--group); }
header { display: flex; align-items: center; justify-content: space-between; gap: 12px; }
.basic { display: flex; align-items: center; gap: 8px; font-size: .8125rem; font-weight: 400; color: var(--muted-foreground); white-space: nowrap; }
.basic select { width: auto; color: var(--foreground); }
ul { margin: 0; padding: 0; list-style: none; }
ul:empty { display: none; }
footer { margin-top: auto; padding-top: 4px; }
footer :global(h3) { font-size: .875rem; }

.food { display: flex; align-items: center; gap: 10px; padding-block: 6px; border-bottom: 1px solid var(--border); }
.food div { display: grid; flex: 1; min-width: 0; overflow-wrap: anywhere; }
.food strong { font-weight: 600; }
.food small { color: var(--muted-foreground); }
.food > input { width: 5rem; font-weight: 600; text-align: end; }
.first { justify-self: start; padding-block: 6px; font-size: .875rem; font-weight: 400; color: var(--muted-foreground); white-space: nowrap; }
.first:has(:checked) { font-weight: 600; color: var(--good); }
.emoji { font-size: 1.6rem; }

.additions { display: flex; flex-wrap: wrap; gap: 6px; }
.additions button { border: 1px dashed color-mix(in oklab, var(--group) 70%, transparent); border-radius: 99px; background: none; box-shadow: none; font-size: .875rem; font-weight: 400; }
.additions button:hover { background: color-mix(in oklab, var(--group) 12%, transparent); }
