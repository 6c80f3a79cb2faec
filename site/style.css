@import "stet/look";

@palette { color: #f26b3a }

:root {
  --font-heading: "Iowan Old Style", "Palatino Linotype", Palatino, Georgia, serif;
  --radius: 0.6rem;
  --night: #191836;
  --dusk: #26244d;
  --paper: #f5ecd7;
  --ink: #2d2a4a;
  --slice: #f26b3a;
  --haze: #b4b0d6;
}

body { background: var(--night); }

.game {
  display: grid;
  grid-template-columns: 24rem minmax(0, 1fr);
  height: 100dvh;
  color: var(--paper);
  background: var(--night);
}

.panel {
  display: flex;
  flex-direction: column;
  gap: 1rem;
  padding: 1.25rem 1.5rem;
  overflow-y: auto;
}

h1 em { color: var(--slice); }

.stage { position: relative; overflow: hidden; background: linear-gradient(#111029, #2c2a5c); }

.stage canvas { position: absolute; width: 100%; height: 100%; }
