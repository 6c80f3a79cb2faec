.trial-bar { display: flex; align-items: center; gap: 0.75rem; min-height: 1.75rem; white-space: nowrap; }
.trial-bar button { width: auto; margin-inline-start: auto; padding-block: 0.2rem; color: var(--haze); text-decoration: underline; }
.trial-bar button:hover { color: var(--paper); }

.explanation { color: var(--haze); font-size: 0.875rem; line-height: 1.35; }
.seeking { padding-block: 3rem; font: italic 1.15rem var(--font-heading); text-align: center; }
.points { color: var(--gold); font-weight: 600; }
