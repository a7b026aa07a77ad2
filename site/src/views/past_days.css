.past { display: grid; grid-template-columns: minmax(0, 1fr); gap: 16px; max-width: 72rem; margin-inline: auto; }
header { display: flex; flex-wrap: wrap; align-items: center; justify-content: space-between; gap: 12px; }
header h2 { margin: 0; font-size: 2rem; }
