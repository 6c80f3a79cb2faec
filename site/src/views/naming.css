h2 { font: 1.55rem / 2rem var(--font-heading); outline: none; }
p { color: var(--haze); font-size: 0.875rem; }

.names { display: grid; grid-template-columns: repeat(3, minmax(0, 1fr)); gap: 0.4rem; touch-action: manipulation; }

button {
  height: auto;
  min-height: 3rem;
  padding: 0.25rem 0.4rem;
  border: 0;
  color: var(--paper);
  background: var(--dusk);
  line-height: 1.2;
  white-space: normal;
  transition: opacity 0.2s;
}

button:hover { background: #423e7d; }
button[aria-disabled="true"] { opacity: 0.45; pointer-events: none; }
