.timeline {
  position: absolute;
  inset: auto 1rem 1rem;
  display: grid;
  grid-template-columns: auto minmax(0, 1fr) 10.5rem;
  align-items: center;
  gap: 0 1.5rem;
  max-width: 52rem;
  margin-inline: auto;
  padding: 0 1rem;
  border-radius: var(--radius);
  background: #14132ef2;
}

.timeline .icon { border: 0; border-radius: 50%; color: var(--night); background: var(--paper); }

.track { position: relative; height: 2.5rem; margin-block: 1.5rem; border-bottom: 1px solid var(--haze); }
.track svg { width: 100%; height: 100%; overflow: visible; }
.fogged { position: absolute; inset-block: 0; min-width: 2px; background: #c3c6dc66; }
.graph { fill: #f26b3a99; }
.threshold { stroke: #ffffff55; stroke-dasharray: 3 4; vector-effect: non-scaling-stroke; }

/* The slider takes the pointer and the keys, but only its needle is seen. */
.track input { position: absolute; inset: 0 -8px; width: calc(100% + 16px); height: 100%; opacity: 0; cursor: ew-resize; }

.needle { position: absolute; inset-block: -3px; z-index: 1; width: 6px; border-radius: 3px; background: var(--paper); translate: -50%; pointer-events: none; }
input:focus-visible + .needle { outline: 2px solid var(--slice); outline-offset: 2px; }

.marker { position: absolute; width: auto; padding: 0 0.4rem; font-size: 0.75rem; line-height: 1.4rem; translate: -50%; }
.marker::after { content: ""; position: absolute; left: calc(50% - 1px); height: 2.5rem; border-left: 2px solid; pointer-events: none; }
.wanted { bottom: 100%; color: #9cc0ff; }
.wanted::after { top: 100%; }
.yours { top: 100%; color: #ffb08f; }
.yours::after { bottom: 100%; }

.reading { display: grid; margin: 0; color: var(--haze); font-size: 0.85rem; }
.reading :last-child { color: var(--paper); font-size: 1.1rem; font-weight: 600; }

/* These would be lost in the theme's background. */
@media (forced-colors: active) {
  .threshold { stroke: CanvasText; }
  .needle { background: CanvasText; }
  .fogged { border: 2px dotted GrayText; }
}

@media (max-width: 60rem) {
  .timeline { inset: auto 0 0; grid-template-columns: auto minmax(0, 1fr) 5.25rem; gap: 0 0.75rem; padding: 0 0.6rem; border-radius: 0; }
  .track { height: 1.25rem; margin-block: 1.3rem; }
  .marker::after { height: 1.25rem; }
  .reading { font-size: 0.7rem; line-height: 1.2; }
  .reading :last-child { font-size: 0.9rem; }
}
