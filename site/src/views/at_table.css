.table { gap: 8px; padding-bottom: 0; box-shadow: 0 6px 24px -12px #0005; outline: none; }
header { display: flex; flex-wrap: wrap; align-items: center; gap: 4px 12px; }
header h2 { display: flex; align-items: center; gap: 10px; font-size: 1.6rem; }
.ticket { padding: 2px 12px; border-radius: 8px; background: var(--awning); font-family: var(--font-sans); font-size: 1.4rem; color: #fff; }
.diets { display: flex; flex: 1; flex-wrap: wrap; gap: 4px; }
.parts { display: grid; gap: 8px; }

/* The button stays in reach however long the bag is. */
footer { position: sticky; bottom: 0; margin-top: auto; padding-block: 12px; background: linear-gradient(transparent, var(--panel) 12px); }
.serve { width: 100%; min-height: 56px; font-size: 1.25rem; font-weight: 700; }
.bag-changed { display: grid; gap: 2px; margin-bottom: 8px; }
.bag-changed ul { display: flex; flex-wrap: wrap; gap: 0 20px; max-height: 30dvh; margin: 0; padding: 0; overflow-y: auto; list-style: none; }
.bag-changed li { min-width: 0; margin: 0; overflow-wrap: anywhere; }

.nobody { display: grid; place-content: center; justify-items: center; gap: 8px; flex: 1; min-height: 14rem; text-align: center; color: var(--muted-foreground); }
.nobody :global(svg) { width: 56px; height: 56px; stroke-width: 1.25; }

@media (min-width: 70rem) {
  .table { min-height: min(44rem, 100dvh - 12.5rem); }
}

@media (prefers-reduced-motion: no-preference) {
  .parts { animation: step-up .3s ease-out; }
}

@keyframes step-up {
  from { opacity: 0; translate: -16px 0; }
}
