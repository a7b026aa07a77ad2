.pad { display: grid; grid-template-columns: repeat(5, minmax(0, 1fr)); gap: 6px; margin: 0; padding: 0; border: 0; }
.pad legend { margin-bottom: 8px; padding: 0; font-size: .875rem; font-weight: 500; color: var(--muted-foreground); }

.pad button {
  height: 54px;
  padding: 0;
  border-color: color-mix(in oklab, var(--good) 35%, transparent);
  background: color-mix(in oklab, var(--good) 10%, var(--panel));
  font-size: 1.5rem;
  font-weight: 700;
  color: var(--good);
}

.pad button:active { background: var(--good); color: var(--panel); }
.pad .more { font-size: 1.05rem; }

header { display: flex; align-items: baseline; justify-content: space-between; gap: 8px; }
header p { font-size: .875rem; color: var(--muted-foreground); }
ol { max-height: 22rem; margin: 0 -8px; padding: 0; overflow-y: auto; list-style: none; }
li { margin: 0; }
li button { display: flex; flex-wrap: wrap; align-items: center; gap: 4px 8px; width: 100%; min-height: 40px; padding: 4px 8px; border-radius: 8px; outline-offset: -2px; }
li button:disabled { opacity: 1; }
li button:hover:enabled { background: var(--muted); }
li button[aria-current] { background: color-mix(in oklab, var(--good) 13%, transparent); }
.ticket { min-width: 2.4rem; font-variant-numeric: tabular-nums; }
.people { margin-inline-end: auto; }

@media (max-width: 50rem) {
  .arrivals { gap: 8px; padding: 12px; }
  .pad button { height: 46px; }
}
