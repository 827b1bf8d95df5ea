.keypad { display: flex; gap: 0.35rem; }

.key {
  flex: 0 1 3rem;
  min-width: 0;
  height: 2.75rem;
  padding: 0;
  border: 1px solid #b9ab6c;
  color: var(--print);
  background: var(--paper);
}

.key:enabled:hover { border-color: var(--print); }
.key[aria-pressed="true"] { color: white; background: var(--print); }
.key :global(.numeral) { --nib: 8; width: 2rem; height: 2rem; }
