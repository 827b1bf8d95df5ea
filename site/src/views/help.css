p, ol, ul { color: var(--print); font-size: 0.95rem; line-height: 1.45; }
h3 { font: 700 1.15rem/1.2 var(--font-heading); }
ul { margin-top: 0.4rem; }
.kind::first-letter { text-transform: uppercase; }
.keys { display: grid; grid-template-columns: repeat(3, auto); gap: 0.4rem; padding: 0; }
.keys li { display: flex; gap: 0.35rem; align-items: center; margin: 0; }
