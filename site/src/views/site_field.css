form { display: grid; gap: 6px; max-width: none; }
form :global([role="option"]) { overflow-wrap: anywhere; }
