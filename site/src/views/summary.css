hgroup { display: flex; flex-wrap: wrap; align-items: baseline; justify-content: space-between; gap: 0 1rem; }
hgroup p { color: var(--gold); }
h2 { font: 1.55rem / 2rem var(--font-heading); outline: none; }

.right { color: #1f5c3a; font-weight: 600; }
.wrong { color: #8f2f25; text-decoration: line-through; }
