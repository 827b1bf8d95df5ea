.pupils { --portrait-size: 4rem; display: flex; width: 100%; height: auto; }
.pupils :global([role="tab"]) { flex: 1; display: grid; justify-items: center; height: auto; padding: 0.4rem; font-size: 1rem; }

.sheets { display: grid; grid-template-columns: repeat(10, 1fr); gap: 0.35rem; }

a {
  display: grid;
  place-content: center;
  height: 2.75rem;
  border: 1px solid #d9d2bf;
  border-radius: 3px 10px 3px 3px;
  color: var(--print);
  background: white;
  font: 700 1.05rem/1.1 var(--font-heading);
  text-align: center;
  text-decoration: none;
}

a small { color: inherit; font: 0.68rem/1.1 var(--font-sans); }
a:hover { border-color: var(--print); }
a[aria-current] { border: 2px solid var(--blue-pen); }
.marked { background: #dfe3e8; }
.gold { background: var(--amber); }
.tally { margin: 0.9rem 0 0; color: var(--faded); text-align: center; }

@media (max-width: 560px) {
  .pupils { --portrait-size: 3rem; }
  .pupils :global([role="tab"]) { min-width: 0; padding: 0.3rem 0; font-size: 0.9rem; text-align: center; }
  .pupils small { display: block; }
  .sheets { grid-template-columns: repeat(6, 1fr); }
}
