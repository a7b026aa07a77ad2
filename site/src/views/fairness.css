.fairness { grid-column: 1 / -1; }
header { display: flex; flex-wrap: wrap; justify-content: space-between; gap: 8px 24px; }
header p { font-size: .875rem; }
dl { display: flex; gap: 28px; margin: 0; }
dt { font-size: .8125rem; font-weight: 400; color: var(--muted-foreground); }
dd { margin: 0; font-size: 1.5rem; font-weight: 700; line-height: 1.1; }

.chart, .legend { print-color-adjust: exact; }
.chart { position: relative; display: flex; align-items: end; gap: min(3px, .25%); height: 14rem; border-bottom: 1px solid var(--muted-foreground); }
.chart.crowded { gap: 0; }
.column { display: flex; flex: 1 1 0; flex-direction: column-reverse; min-width: 0; max-width: 3rem; overflow: hidden; border-radius: 3px 3px 0 0; }
.column:hover { filter: brightness(1.15); }
.column span { background: var(--group); }
.basic { position: absolute; inset-inline: 0; border-top: 2px dashed var(--foreground); pointer-events: none; }

.legend { display: flex; flex-wrap: wrap; gap: 4px 16px; margin: 0; padding: 0; font-size: .8125rem; list-style: none; }
.legend li { display: flex; align-items: center; gap: 6px; margin: 0; }
.legend li::before { width: 10px; height: 10px; border-radius: 3px; background: var(--group); content: ""; }
.legend li.dashes::before { width: 20px; height: 0; border-top: 2px dashed; border-radius: 0; }

.households { font-size: .875rem; }
.households ol { columns: 15rem; margin: 8px 0 0; padding: 0; list-style: none; }
.households li { margin: 0; }

@media (max-width: 34rem) {
  .chart:has(> :nth-child(40)) { gap: 0; }
}
