.book {
  display: grid;
  grid-template: minmax(0, 1fr) / repeat(2, minmax(0, 1fr));
  height: clamp(34rem, 100dvh - 6.25rem, 54rem);
  border-radius: 10px;
  box-shadow: 0 2px 0 #d9d2bf, 0 4px 0 #f1ebdb, 0 2px 0 7px #a8452f, 0 22px 40px #0008;
}

.leaf { display: flex; flex-direction: column; min-width: 0; background-color: var(--paper); }

.squared {
  gap: 0.5rem;
  padding: 1.25rem 1.75rem;
  border-radius: 10px 0 0 10px;
  background-image: linear-gradient(#c9dcea55 1px, transparent 0), linear-gradient(90deg, #c9dcea55 1px, transparent 0);
  background-size: 1.25rem 1.25rem;
  box-shadow: inset -22px 0 22px -22px #0005;
}

.ruled { border-radius: 0 10px 10px 0; box-shadow: inset 16px 0 16px -16px #0004; }

.label { display: flex; flex-wrap: wrap; gap: 0 1rem; margin: 0; }
.label div { display: flex; gap: 0.5rem; align-items: baseline; }
dt { color: var(--faded); font-size: 0.72rem; letter-spacing: 0.08em; text-transform: uppercase; }

dd {
  margin: 0;
  padding: 0 0.6rem;
  border-bottom: 1px dotted var(--faded);
  color: var(--blue-pen);
  font: italic 1.35rem/1.2 var(--font-heading);
  white-space: nowrap;
}

.label div:last-child { margin-left: auto; }
.score { color: var(--red-pen); animation: flash 1s; }

@keyframes flash {
  from { background: #ff6a5a88; }
}

.frame { flex: 1; display: grid; place-items: center; container-type: size; }
.rubric { margin: 0; color: var(--faded); font-size: 0.85rem; text-align: center; text-wrap: balance; }

.chatter { display: flex; gap: 0.6rem; align-items: center; padding: 0.6rem 1.25rem 0; }

.chatter p {
  margin: 0;
  padding: 0.5rem 0.95rem;
  border: 1.5px solid var(--print);
  border-radius: 1.1rem 1.1rem 1.1rem 0.15rem;
  background: white;
}

@media (max-width: 820px) {
  .chatter { --portrait-size: 3.75rem; order: 1; padding-top: 0; font-size: 0.85rem; }
  .book { display: block; max-width: 32rem; height: auto; margin: auto; }
  .squared { gap: 0.25rem; padding: 0.6rem 0.75rem; border-radius: 10px 10px 0 0; box-shadow: none; }
  .ruled { border-radius: 0 0 10px 10px; box-shadow: none; }
  .frame { flex: none; aspect-ratio: 1; }
  .ruled:has(:global(.chips)) :global(.lines) { display: none; }
  .label { gap: 0.6rem; }
  .label div { gap: 0.2rem; }
  dd { padding: 0 0.25rem; font-size: 1.05rem; }
  .rubric { font-size: 0.75rem; line-height: 1.3; }
}
