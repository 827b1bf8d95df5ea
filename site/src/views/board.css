.board {
  --tracks: minmax(0, 0.7fr) repeat(var(--gaps), minmax(0, 1fr) minmax(0, 0.44fr)) minmax(0, 1fr);
  display: grid;
  grid-template: var(--tracks) / var(--tracks);
  width: 96cqmin;
  height: 96cqmin;
  margin: 0 4cqmin 2cqmin 0;
  font-size: calc(38cqmin / (var(--gaps) + 1));
  isolation: isolate;
}

.side-4 { --gaps: 3; }
.side-5 { --gaps: 4; }
.side-6 { --gaps: 5; }

.square, .clue {
  position: relative;
  display: grid;
  place-items: center;
  width: 100%;
  height: 100%;
  min-height: 0;
  padding: 0;
  opacity: 1;
}

.square:disabled, .clue:disabled { cursor: default; }

.square {
  border: 2px solid var(--print);
  border-radius: 5px;
  background: #ffffff8c;
  font: 700 1em/1 var(--font-heading);
}

.square :global(svg) { position: absolute; inset: 0; width: 100%; height: 100%; }
.square :global(.ring) { --nib: 2.6; color: var(--red-pen); scale: 1.3; }

.ink-printed { color: var(--print); }
.ink-printed:not(.blank) { background: #2c2a2614; }
.ink-pupil { color: var(--blue-pen); }
.ink-player { color: var(--green-pen); }
.ink-penciled { --nib: 4; color: var(--faded); }
.ink-marked, .ink-red { color: var(--red-pen); }

/* A line that's being thought through is the only thing that's drawn in dots. */
.jotting { --nib: 7; position: absolute; inset: 9%; color: var(--violet-pencil); }
.jotted { position: absolute; top: 0; left: 0; width: 100%; height: 100%; border-radius: 0.2em; background: var(--violet-wash); }
.square .jotted :global(svg) { scale: 1.2; }
.square .jotting :global(path) { stroke-dasharray: 0.012 0.058; animation: none; }

/* Side by side, 2 and 4 would read as 24. So each has a patch of its own, and they zigzag, which
   also leaves the top left corner to the line's answer. */
.jotting.several { --nib: 10; inset: 2%; }
.several .jotted { top: 52%; width: 42%; height: 48%; }
.several .jotted:nth-child(2) { top: 0; left: 29%; }
.several .jotted:last-child { left: 58%; }
.square .several .jotted :global(svg) { scale: 1.45; }

.square:enabled, .ink-red { border-style: dashed; }
.square:enabled:hover { background: white; }
.square[aria-current] { outline: none; border-style: solid; background: white; box-shadow: 0 0 0 3px var(--print); }

.disputed {
  position: absolute;
  z-index: 1;
  top: -0.8em;
  left: -0.8em;
  padding: 0.2em 0.4em;
  border-radius: 1em;
  color: white;
  background: var(--blue-pen);
  font: 700 max(0.3em, 11px) / 1 var(--font-sans);
  rotate: -8deg;
}

.highlight { z-index: -1; margin: -0.17em; border-radius: 0.2em 0.35em; background: var(--highlighter); }
.highlight.broken { background: #ff6a5a66; }

.clue { color: var(--print); }
.clue svg { position: absolute; width: 0.8em; max-width: none; height: 0.8em; overflow: visible; }
.clue path, .dot { fill: none; stroke: currentColor; stroke-width: 2; stroke-linecap: round; stroke-linejoin: round; }
.dot { fill: white; }
.clue text { fill: var(--faded); font: 700 12px var(--font-sans); text-anchor: middle; dominant-baseline: central; }
.halo { fill: transparent; transition: fill 0.15s; }
.clue:enabled[aria-pressed="false"] .halo { fill: #2c2a2610; }
.clue:enabled[aria-pressed="false"]:hover .halo { fill: var(--highlighter); }
.clue[aria-pressed="true"] .halo { fill: var(--amber); }
.clue[aria-pressed="true"] text { fill: var(--print); }
.clue.broken[aria-pressed] .halo { fill: #ff8d80; }
