.toggles { display: flex; flex-flow: row wrap; gap: 6px; margin: 0; padding: 0; border: 0; }
legend { margin-bottom: 8px; padding: 0; font-size: .875rem; font-weight: 500; color: var(--muted-foreground); }
button { min-height: 36px; padding-inline: 10px; border-radius: 99px; font-size: .875rem; }
button[aria-pressed="true"] { border-color: var(--diet); background: var(--diet); color: var(--card); }
