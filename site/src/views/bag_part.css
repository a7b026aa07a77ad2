.part {
  display: grid;
  grid-template-columns: 8.5rem minmax(0, 1fr);
  align-items: center;
  gap: 2px 8px;
  padding: 6px 8px 6px 12px;
  border-inline-start: 5px solid var(--group);
  border-radius: 10px;
  background: color-mix(in oklab, var(--group) 9%, var(--panel));
}

header { display: grid; }
h3 { margin: 0; font-size: 1.05rem; }
small { font-size: .8125rem; }
.rate { color: var(--muted-foreground); }
.changed { font-weight: 600; color: var(--caution); }
.extras { font-weight: 600; color: var(--good); }

.contents { display: grid; gap: 3px; }
.contents > p { font-size: .875rem; }
.shortfall { color: var(--caution); }
.unsafe { color: var(--diet); }
.declined { display: flex; flex-wrap: wrap; align-items: center; gap: 0 8px; color: var(--muted-foreground); }

.item { display: flex; align-items: center; gap: 6px; }
.item p { display: flex; flex: 1; flex-wrap: wrap; align-items: center; gap: 0 8px; min-width: 0; font-size: 1.1rem; overflow-wrap: anywhere; }
.item b { font-size: 1.4rem; line-height: 1; }
.item button { min-height: 38px; border: 1px solid var(--border); background: var(--panel); font-size: .875rem; }
.item button:hover:enabled { border-color: var(--group); }
.item .icon { min-width: 38px; }
.emoji { width: 2.2rem; font-size: 1.6rem; line-height: 1; }
.none .emoji, .none .what { opacity: .55; }
.substitute { padding: 0 8px; border: 1px solid; border-radius: 99px; font-weight: 600; color: var(--diet); }

@media (max-width: 34rem) {
  .part { grid-template-columns: minmax(0, 1fr); }
  header { display: flex; flex-wrap: wrap; align-items: baseline; gap: 0 8px; }
}
