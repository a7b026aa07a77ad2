section.panel { border-top: 4px solid var(--primary); }
.fields { display: grid; grid-template-columns: 1fr 1fr; gap: 12px; align-items: end; }
p { font-size: .875rem; }
.primary { min-height: 48px; font-size: 1.1rem; }
