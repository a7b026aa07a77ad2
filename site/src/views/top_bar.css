.bar { display: flex; align-items: center; gap: 8px 16px; padding: 8px 16px; background: var(--awning); color: #fff; }
h1 { display: flex; align-items: center; gap: 10px; margin: 0 auto 0 0; font-size: clamp(1rem, 4.6vw, 1.2rem); white-space: nowrap; }
.bar button { background: none; box-shadow: none; color: inherit; }
.bar button:hover:enabled { background: #ffffff20; }
.undo small { max-width: min(11rem, 100vw - 45rem); overflow: hidden; font-weight: 400; color: inherit; text-overflow: ellipsis; white-space: nowrap; opacity: .85; }

.screens { gap: 4px; margin: 0; padding: 0; border: 0; box-shadow: none; }
.screens :global([role="tab"]) { min-height: 40px; margin: 0; padding-inline: 18px; border: 0; border-radius: 99px; box-shadow: none; color: #fff; }
.screens :global([role="tab"][aria-selected="true"]) { background: #f6f1e6; color: #1c4a36; }

@media (max-width: 62rem) {
  .screens :global([role="tab"]) { padding-inline: 8px; }
}

@media (max-width: 50rem) {
  .undo small { display: none; }
  .bar { flex-wrap: wrap; gap: 4px 0; padding-inline: 12px; }
  .undo { padding-inline: 6px; }
  .screens { order: 1; width: 100%; }
  .screens :global([role="tab"]) { flex: 1; justify-content: center; min-height: 36px; padding-inline: 6px; }
}
