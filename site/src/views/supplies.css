.supplies { gap: 16px; }
header p { font-size: .875rem; }
.supply { display: grid; gap: 6px; }
.heading { display: flex; flex-wrap: wrap; align-items: baseline; gap: 0 8px; }
h3 { margin: 0; font-size: 1.05rem; }
.figures { flex: 1; font-size: .8125rem; font-variant-numeric: tabular-nums; color: var(--muted-foreground); white-space: nowrap; }

.state { padding: 1px 8px; border-radius: 99px; background: color-mix(in oklab, currentColor 12%, transparent); font-size: .75rem; font-weight: 700; color: var(--good); }
.state[data-status="tight"], .state[data-status="stretched"] { color: var(--caution); }
.state[data-status="gone"] { color: var(--alarm); }

.gauge { position: relative; height: 12px; border-radius: 3px; background: var(--muted); }
.gauge.short { background: repeating-linear-gradient(135deg, color-mix(in oklab, var(--alarm) 45%, transparent) 0 2px, transparent 2px 6px); }
.fill { display: block; height: 100%; border-radius: 3px; background: var(--group); transition: width .3s; }
.mark { position: absolute; inset-block: -3px; width: 2px; margin-left: -1px; background: var(--foreground); transition: left .3s; }

.caution { display: flex; gap: 6px; font-size: .8125rem; line-height: 1.35; color: var(--caution); }
.caution :global(svg) { flex: none; margin-top: 2px; }
.steady { font-size: .8125rem; color: var(--muted-foreground); }
.for-diet { color: var(--diet); }
