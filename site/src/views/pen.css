svg { overflow: visible; pointer-events: none; }

path {
  fill: none;
  stroke: currentColor;
  stroke-width: var(--nib, 6);
  stroke-linecap: round;
  stroke-linejoin: round;
}

@media (prefers-reduced-motion: no-preference) {
  path { stroke-dasharray: 1 2; animation: draw 0.4s ease-out; }
}

@keyframes draw {
  from { stroke-dashoffset: 1; }
}
