@import "stet/look";

@palette { color: #f26b3a }

:root {
  --font-heading: "Iowan Old Style", "Palatino Linotype", Palatino, Georgia, serif;
  --font-size: 15px;
  --radius: 0.6rem;
  --night: #191836;
  --dusk: #282650;
  --haze: #b9b5dc;
  --paper: #f5ecd7;
  --ink: #2d2a4a;
  --faint-ink: #625d7e;
  --slice: #f26b3a;
  --chalk: #2f62c4;
  --gold: #e8a417;
}

body { background: var(--night); }

/* The frame */

.game {
  display: grid;
  grid-template: "header stage" auto "panel stage" minmax(0, 1fr) / 24rem minmax(0, 1fr);
  height: 100dvh;
  color: var(--paper);
  background: var(--night);
}

.game > header {
  grid-area: header;
  display: flex;
  align-items: center;
  min-height: 4.25rem;
  padding: 0 1rem 0 1.5rem;
}

.game > header > .unsaved { flex: 1; font-size: 0.8rem; line-height: 1.1; }
.game > header > button { color: var(--haze); background: none; }
.game > header > button:hover:enabled { background: var(--dusk); }

h1 { margin: 0 auto 0 0; font-size: 1.45rem; white-space: nowrap; }
h1 em, h2 em { color: var(--slice); }

.stage {
  grid-area: stage;
  position: relative;
  overflow: hidden;
  background: linear-gradient(#111029, #25234f);
  user-select: none;
}

.stage canvas { position: absolute; width: 100%; height: 100%; touch-action: none; }
.stage canvas:focus-visible { outline-offset: -4px; }
.on-town canvas, .on-watching canvas { cursor: pointer; }
.on-welcome canvas, .on-reveal canvas { cursor: grab; }

.panel {
  grid-area: panel;
  display: flex;
  flex-direction: column;
  gap: 1rem;
  padding: 0.25rem 1.5rem 1.5rem;
  overflow-y: auto;
}

.panel :is(h2, h3, p, ol, dl, figure, blockquote) { margin: 0; }

.hint { color: var(--haze); font-size: 0.875rem; text-align: center; }

/* Buttons */

/* On a small screen these stick to the panel's foot, and the shadow hides what scrolls under them. */
.actions { display: flex; gap: 0.6rem; background: var(--night); box-shadow: 0 0.15rem 0 0.6rem var(--night); }

.actions button {
  flex: 1;
  height: auto;
  min-height: 3rem;
  border: 0;
  font-size: 1rem;
  font-weight: 600;
  color: var(--paper);
  background: var(--dusk);
}

.actions button.primary { color: #1d1430; background: var(--slice); }
.actions button:hover { filter: brightness(1.12); }
.actions button.freeze { min-height: 5rem; font-size: 1.5rem; touch-action: none; }

/* The result's buttons and their hint stay in sight together, and the note scrolls under them. */
.foot { position: sticky; bottom: 0; display: grid; gap: 1rem; background: var(--night); box-shadow: 0 0.45rem 0 1.05rem var(--night); }
.foot .actions { position: static; box-shadow: none; }
.in-brief { display: none; }

.options { display: flex; justify-content: space-between; color: var(--haze); }
.options label { margin: 0; color: inherit; font-weight: 400; }

/* The menu of waiting travelers */

.waiting-list [role="menu"] {
  width: var(--anchor-width);
  max-height: min(14.5rem, var(--available-height));
  border: 1px solid var(--faint-ink);
  color: var(--paper);
  background: var(--dusk);
}

.waiting-list button:is(:hover, :focus) { background: #423e7d; }
.waiting-list strong { min-width: 6.25rem; }
.waiting-list span { color: var(--haze); }

/* The welcome */

.welcome { display: grid; gap: 1.5rem; margin-block: auto 0.5rem; }
.welcome + .actions { margin-bottom: auto; }
.lead { font: 1.3rem / 1.45 var(--font-heading); }
.welcome ol { display: grid; gap: 0.75rem; padding-left: 1.25rem; color: var(--haze); }
.welcome strong { color: var(--paper); }
.welcome li::marker { color: var(--slice); font-weight: 700; }

/* A note from a citizen */

.note {
  display: grid;
  grid-template-columns: 7.25rem minmax(0, 1fr);
  align-items: center;
  gap: 0.85rem 1rem;
  padding: 1rem;
  border-radius: var(--radius);
  color: var(--ink);
  background: var(--paper);
}

.note > :nth-child(n + 3) { grid-column: 1 / -1; }
.note :is(h2, h3) { font: 700 1.35rem / 1.15 var(--font-heading); }
.note hgroup { display: grid; gap: 0.3rem; }
.note p { color: var(--faint-ink); }
.note .wanted { color: var(--chalk); font-weight: 600; }
.note .thresholds { font-size: 0.8rem; text-align: center; }

.sketch { padding: 0.25rem; border-radius: 0.4rem; background: #fdf9ef; }
.request { --figure-fill: #d5def0; --figure-edge: var(--chalk); }

.speech { display: grid; grid-template-columns: auto 1fr; gap: 0.15rem 0.7rem; }
.speech svg { grid-row: span 2; }
.speech blockquote { padding: 0; border: 0; color: inherit; font: italic 1.02rem / 1.3 var(--font-heading); }
.speech figcaption { margin: 0; color: var(--faint-ink); font-size: 0.8rem; }

.unveiled { min-height: 2rem; font: 1.55rem / 2rem var(--font-heading); }
.panel .answer { min-height: 1.25rem; margin-top: -0.75rem; color: var(--haze); line-height: 1.25rem; }
.panel .answer.right { color: var(--gold); }
.result .stars { font-size: 1.7rem; line-height: 1; }

/* The table of a trial's rounds */

.panel .rounds { flex: none; margin: 0; padding: 0; border: 0; border-radius: var(--radius); color: var(--ink); background: var(--paper); }
.rounds table { width: 100%; min-width: 0; font-size: 0.8rem; }
.rounds :is(th, td) { min-width: 0; padding: 0.25rem 0.15rem; border-color: #e6d9bb; color: var(--ink); background: var(--paper); line-height: 1.2; text-align: center; }
.rounds .figure { width: 2.25rem; margin-inline: auto; }
.rounds small { color: var(--faint-ink); font-size: 0.72rem; }
.rounds strong { font-size: 1.1rem; }

/* Pieces and holes */

.tally { display: flex; gap: 0.5rem; }

.tally > div {
  flex: 1;
  padding: 0.4rem 0.6rem;
  border-radius: 0.4rem;
  color: #8f2f25;
  background: #f3d5c8;
  white-space: nowrap;
}

.tally > .matched { color: #1f5c3a; background: #cfe5c3; }
.tally dt { display: flex; align-items: center; justify-content: space-between; color: inherit; font-size: 0.8rem; }
.tally dd { margin: 0; font-size: 1.4rem; font-weight: 700; line-height: 1.8rem; }
.tally small { color: inherit; font-size: 0.85rem; font-weight: 400; }

.stage .tally {
  position: absolute;
  inset: 0.75rem 0.75rem auto;
  justify-content: space-between;
  margin: 0;
  pointer-events: none;
}

.stage .tally > div { flex: 0 0 5.5rem; box-shadow: 0 0 0 2px currentColor; }

/* On a screen that's taller than it's wide, the panel goes under the town. */

@media (orientation: portrait) {
  .game { grid-template: "header" auto "stage" min(100vw, 48dvh) "panel" minmax(0, 1fr) / minmax(0, 1fr); }
  .game.on-summary { grid-template-rows: auto 22dvh minmax(0, 1fr); }
  .game > header { min-height: 3rem; padding: 0 0.5rem 0 1rem; }
  h1 { font-size: 1.2rem; }
  .panel { gap: 0.75rem; padding: 0.75rem max(1rem, 50vw - 17rem) 0; }
  .panel::after { content: ""; }
  .actions { position: sticky; bottom: 0.75rem; }
  .actions button.freeze { min-height: 4rem; }
  .on-watching .trial-bar ~ .hint { font-size: 0.8rem; line-height: 1.25; }
  .note { grid-template-columns: 4.75rem minmax(0, 1fr); gap: 0.6rem 0.85rem; padding: 0.75rem; }
  .thresholds { display: none; }
  .welcome { gap: 0.75rem; }
  .lead { font-size: 1.05rem; }
}

@media (orientation: landscape) and (max-height: 32rem) {
  .game { grid-template-columns: 21rem minmax(0, 1fr); }
  .game > header { min-height: 3rem; }
  .actions { position: sticky; bottom: -0.75rem; }
  .note { grid-template-columns: 4.75rem minmax(0, 1fr); }
}

/* On any small screen, the result is set more tightly and has a shorter hint. */

@media (orientation: portrait), (max-height: 32rem) {
  .on-reveal .panel { gap: 0.5rem; padding-block: 0.5rem 0; }
  .unveiled { min-height: 1.5rem; font-size: 1.3rem; line-height: 1.5rem; }
  .panel .answer { margin-top: -0.5rem; }
  .result { row-gap: 0.45rem; padding-block: 0.6rem; }
  .result .tally > div { padding-block: 0.2rem; }
  .foot { gap: 0.35rem; padding-block: 0.4rem; margin-top: -0.4rem; box-shadow: none; }
  .in-full { display: none; }
  .in-brief { display: inline; }
}
