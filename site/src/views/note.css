.note {
  position: relative;
  display: grid;
  gap: 0.6rem;
  margin: 0 1.25rem 1.25rem;
  padding: 1rem 1.2rem 1.1rem;
  border-radius: 2px 2px 18px 2px / 2px 2px 6px 2px;
  background: linear-gradient(#fdf0a8, #fff6c2 1.5rem);
  box-shadow: 0 1px 2px #0003, 0 10px 14px -8px #0005;
}

h2 { margin: 0; font: 700 1.4rem/1.2 var(--font-heading); }
p { margin: 0; color: #4a4430; font-size: 0.92rem; line-height: 1.4; }
footer { display: flex; flex-wrap: wrap; gap: 0.5rem; align-items: center; }
footer > * { min-height: 2.6rem; }
footer > :not(.primary, .red-pen) { border: 1px solid #b9ab6c; background: #fffdf699; }
.red-pen { color: white; background: var(--red-pen); }
footer > :enabled:hover { filter: brightness(1.08); }
.setback p[role="status"] { color: #a31d15; font-weight: 600; }

.practice { color: var(--blue-pen); font-weight: 600; }
.hint { display: flex; gap: 0.4rem; align-items: center; color: var(--print); font-weight: 600; }

.chips { display: flex; flex-wrap: wrap; gap: 0.35rem; }
.chip { padding: 0 0.75rem; border: 1px dashed #8f8246; border-radius: 1.2rem; background: none; }
.chip[aria-pressed="true"] { border: 1px solid #c99700; color: var(--print); background: var(--amber); }

.report { display: flex; gap: 0.5rem 2rem; margin: 0; }
.report dt { color: #4a4430; font-size: 0.8rem; }
.report dd { margin: 0; font: 700 1.6rem/1.2 var(--font-heading); }

.sticker { position: absolute; top: -4.25rem; right: 0; width: 7.5rem; rotate: 12deg; filter: drop-shadow(0 2px 2px #0005); }
.sticker path { fill: #d5dae0; stroke: white; stroke-width: 4; stroke-linejoin: round; }
.sticker.gold path { fill: var(--amber); }
.sticker text { fill: var(--print); font: 700 30px var(--font-heading); text-anchor: middle; }

@media (prefers-reduced-motion: no-preference) {
  .sticker { animation: stick 0.5s cubic-bezier(0.3, 1.5, 0.6, 1); }
}

@keyframes stick {
  from { opacity: 0; scale: 0.2; rotate: -90deg; }
}

@media (max-width: 820px) {
  .note { margin: 0.6rem; padding: 0.75rem; }
  h2 { font-size: 1.1rem; }
  p { font-size: 0.85rem; }
  footer { gap: 0.3rem; }
  footer > * { padding-inline: 0.55rem; }
  .sticker { top: -2.4rem; width: 5rem; }

  /* The buttons come before the advice, so that they stay in view with the grid and a long line. */
  .under-long-line { gap: 0.4rem; margin-top: 0.4rem; padding-top: 0.5rem; }
  .under-long-line p:not(.hint) { order: 1; }
}
