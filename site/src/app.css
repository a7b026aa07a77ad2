.app { min-height: 100dvh; }
main { display: grid; grid-template-columns: minmax(0, 1fr); gap: 16px; max-width: 90rem; margin-inline: auto; padding: 16px; }

@media (max-width: 50rem) {
  main { gap: 12px; padding: 12px; }
}
