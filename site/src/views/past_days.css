.past { display: grid; grid-template-columns: minmax(0, 1fr); gap: 16px; max-width: 72rem; margin-inline: auto; }
header { display: flex; flex-wrap: wrap; align-items: center; justify-content: space-between; gap: 12px; }
header h2 { margin: 0; font-size: 2rem; }
.panel :global(td.wrap) { min-width: 0; overflow-wrap: anywhere; }
.panel :global(th) { vertical-align: bottom; }
.panel :global(th button) { height: auto; white-space: normal; text-align: inherit; }
button.icon { margin-inline: 0; }

/* A heading's button reaches 6px past its text. */
.panel :global(tr > :last-child) { padding-inline-end: 6px; }

/* Otherwise the long headings would take the room that a site's name needs. */
@media (width > 48rem) {
  .panel :global(td.wrap) { width: 20%; }
}

/* On a narrower screen, each row is a card. */
@media (48rem < width <= 62rem) {
  .panel :global(table) { font-size: .875rem; }
  .panel :global(:is(th, td)) { padding-inline: 0 8px; }
}
