.popup { width: min(40rem, 100vw - 1.5rem); max-width: none; background: var(--paper); }
header { display: flex; align-items: center; justify-content: space-between; }
h2 { margin: 0; font: 700 1.5rem/1.2 var(--font-heading); }
