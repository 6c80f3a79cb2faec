.cabinet { width: min(54rem, 100vw - 1.5rem); max-width: none; color: var(--paper); background: var(--night); }

header { display: flex; align-items: start; justify-content: space-between; gap: 1rem; }
header h2 { font: 700 1.45rem var(--font-heading); }
header p { color: var(--haze); }
button { border: 0; color: var(--paper); background: var(--dusk); }

ul { display: grid; grid-template-columns: repeat(auto-fill, minmax(7.75rem, 1fr)); gap: 0.5rem; margin-block: 1rem; padding: 0; }

li {
  display: grid;
  align-content: start;
  margin: 0;
  padding: 0.6rem;
  border-radius: 0.4rem;
  color: var(--ink);
  background: var(--paper);
  font-size: 0.8rem;
  line-height: 1.35;
  text-align: center;
}

li :global(small) { color: var(--faint-ink); font-size: 0.75rem; }
.refused { --figure-fill: #c9bfb0; }
