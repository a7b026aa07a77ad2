@import "stet/look";

@palette { color: #23694a; gray: warm }

:root {
  --radius: 10px;
  --font-size: 16px;
  --font-heading: "Iowan Old Style", Charter, Georgia, "Liberation Serif", serif;
  --paper: light-dark(#f6f1e6, #161512);
  --panel: light-dark(#fffefb, #22201c);
  --awning: light-dark(#1c4a36, #14352a);
  --diet: light-dark(#6b3fa0, #c6a6f0);
  --good: light-dark(#1f6b45, #7fd3a2);
  --caution: light-dark(#8f5200, #f0b455);
  --alarm: light-dark(#b3261e, #ff9a8f);
}

body { background: var(--paper); }
h2 { font-family: var(--font-heading); }
button { touch-action: manipulation; }

/* Each food group keeps its color on every screen. */
[data-group="protein"] { --group: light-dark(#c4533a, #e8836b); }
[data-group="grains"] { --group: light-dark(#c9921c, #e3b34d); }
[data-group="vegetables"] { --group: light-dark(#4a8f3f, #7cc070); }
[data-group="fruit"] { --group: light-dark(#b03f96, #e08ad0); }
[data-group="dairy"] { --group: light-dark(#3d82b8, #77b3e0); }

.panel {
  display: flex;
  flex-direction: column;
  gap: 12px;
  min-width: 0;
  padding: 16px;
  border: 1px solid var(--border);
  border-radius: 14px;
  background: var(--panel);
}

.panel h2 { margin: 0; font-size: 1.35rem; }
.panel p { margin: 0; }

@media print {
  body { background: none; }
  .screen-only { display: none !important; }
}
