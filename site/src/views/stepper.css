/* This is positioned so that it's above the button that stretches over the line. */
.stepper {
  position: relative;
  display: flex;
  gap: 0.4rem;
  align-items: center;
  height: calc(2 * var(--rule));
  color: var(--violet-pencil);
  font: 600 0.85rem / 1 var(--font-sans);
  white-space: nowrap;
}

button { min-height: 2.5rem; padding-inline: 0.6rem; border: 1px dashed; color: inherit; background: var(--paper); }
button:enabled:hover { background: var(--violet-wash); }
.onward { min-width: 9rem; }
