.lines {
  --rule: 1.75rem;
  --margin: 3.9rem;
  flex: 1;
  min-height: 0;
  margin: 0;
  padding: 0 0 var(--rule);
  overflow-y: auto;
  list-style: none;
  font: italic 1.08rem / var(--rule) var(--font-heading);
  background:
    linear-gradient(#e9a5a0, #e9a5a0) var(--margin) 0 / 1.5px 100% no-repeat local,
    linear-gradient(transparent calc(100% - 1px), var(--ruling) 0) 0 0 / 100% var(--rule) local;
  border-top: 1px solid var(--ruling);
}

li {
  position: relative;
  margin: 0;
  padding: 0 1.25rem 0 calc(var(--margin) + 0.8rem);
  color: #5b6c9c;
  scroll-margin: var(--rule);
}

li p { margin: 0; }
li[aria-current] { color: var(--blue-pen); background: #ffe45c38; }

.lines .faulty { background: #ff6a5a1f; }
.faulty .answer { text-decoration: line-through 2px var(--red-pen); }
.false-sentence { text-decoration: underline wavy var(--red-pen); text-underline-offset: 0.2em; }
.thought { color: var(--violet-pencil); background: var(--violet-wash); text-decoration: underline dashed; text-underline-offset: 0.2em; }
.lines .own, .own .margin :global(svg) { color: var(--green-pen); }

.margin {
  position: absolute;
  left: 0;
  width: calc(var(--margin) - 0.5rem);
  color: var(--faded);
  font: 0.8rem / var(--rule) var(--font-sans);
  text-align: end;
}

.margin :global(svg) { --nib: 11; position: absolute; top: 0.2rem; left: 0.75rem; width: 1.3rem; color: var(--red-pen); }

.answer { display: inline; width: auto; min-height: 0; margin-right: 0.3em; font: inherit; font-style: normal; font-weight: 700; opacity: 1; }

/* The button stretches over its line, so that a click anywhere turns back to it. */
button.answer { position: static; }
button.answer:enabled::after { content: ""; position: absolute; inset: 0; }
li:not([aria-current]):has(button:enabled:hover) { background: #ffe45c1c; }

.cites { color: #7a5a00; font: 600 0.82rem / var(--rule) var(--font-sans); }

.unread svg { display: block; width: 100%; height: var(--rule); }
.unread path { fill: none; stroke: #c5cde2; stroke-width: 1.4; stroke-linecap: round; }

/* A phone has room for only the line that's being read. */
@media (max-width: 820px) {
  .lines { --rule: 1.5rem; --margin: 3.2rem; flex: none; padding: 0; font-size: 1rem; }
  li:not([aria-current]) { display: none; }
  .margin :global(svg) { left: 0.35rem; }

  /* A long line is written closer, to leave room for the note's buttons. */
  .lines:has(:global(.stepper)) { --rule: 1.3rem; }
  li:has(:global(.stepper)) { padding-right: 0.4rem; padding-bottom: 0.2rem; }
}
