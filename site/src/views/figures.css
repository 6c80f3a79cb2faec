.figure { display: block; width: 100%; aspect-ratio: 1; }

.figure path { vector-effect: non-scaling-stroke; stroke-linejoin: round; }

/* Whatever holds a figure can set these two, to show it as wanted or as kept. */
.slice {
  fill: var(--figure-fill, var(--slice));
  stroke: var(--figure-edge, var(--ink));
  stroke-width: 1.5;
}

.chalk { fill: none; stroke: var(--chalk); stroke-width: 2; stroke-dasharray: 4 3; }

.portrait { flex: none; width: 2rem; height: 2rem; }
.portrait path { fill: #e9c46a; stroke: var(--ink); stroke-width: 0.1; stroke-linejoin: round; }
.pupil { fill: var(--ink); }

.stars { color: #8884a8; white-space: nowrap; }
.earned { color: var(--gold); }
