@import "stet/look";

@palette { color: #1f6b47; gray: warm }

:root {
  --font-heading: "Iowan Old Style", "Palatino Linotype", Palatino, Georgia, "Liberation Serif", serif;
  --paper: #fffdf6;
  --ruling: #cfdeec;
  --print: #2c2a26;
  --faded: #6d685c;
  --blue-pen: #1d3c9c;
  --red-pen: #c9281e;
  --green-pen: #17734a;
  --violet-pencil: #7a2fb5;
  --violet-wash: #e9d8fa;
  --highlighter: #ffe03d70;
  --amber: #ffc933;
}

body { min-height: 100dvh; background: radial-gradient(120% 90% at 50% 0, #35584c, #1b302a) #1b302a; }

.desk { max-width: 78rem; margin: auto; padding: 0 1.75rem 1.75rem; background: none; outline: none; }

.masthead { display: flex; gap: 0.5rem; align-items: center; height: 4.5rem; color: var(--paper); }
.masthead button { min-height: 2.4rem; border: 1px solid #ffffff40; color: inherit; background: #ffffff12; }
.masthead button:hover { background: #ffffff2b; }
.masthead button:focus-visible { outline-color: var(--amber); }
.masthead h1 { margin: 0 auto 0 0; font-size: 1.6rem; line-height: 1.1; }

@media (max-width: 820px) {
  .desk { padding: 0 0.75rem 1.5rem; }
  .masthead { gap: 0.25rem; height: 3.4rem; }
  .masthead h1 { font-size: 1.1rem; }
}
