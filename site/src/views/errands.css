.score { display: flex; justify-content: space-between; padding-bottom: 0.5rem; color: var(--haze); font-size: 0.875rem; }

.errands { display: grid; grid-template-columns: repeat(6, minmax(0, 1fr)); gap: 0.35rem; }

.errands button {
  --figure-fill: #8d89c0;
  --figure-edge: none;
  display: block;
  padding: 0.4rem 0.3rem 0.15rem;
  border-radius: 0.4rem;
  background: var(--dusk);
  font-size: 0.8rem;
  text-align: center;
}

.errands button:hover { background: #353268; }
.errands button.done { --figure-fill: var(--slice); }
.errands button[aria-pressed="true"] { box-shadow: inset 0 0 0 2px var(--paper); }

.travelers {
  display: flex;
  align-items: center;
  gap: 0.7rem;
  width: 100%;
  margin-top: 0.35rem;
  padding: 0.5rem 0.7rem;
  border-radius: 0.4rem;
  background: var(--dusk);
  text-align: start;
}

.travelers:hover:enabled { background: #353268; }
.travelers:disabled { color: var(--haze); opacity: 1; }
.travelers.chosen { box-shadow: inset 0 0 0 2px var(--paper); }
.travelers span { display: grid; flex: 1; }
.travelers small { color: var(--haze); font-size: 0.78rem; }
.served { max-width: 4.75rem; text-align: end; }

.bests { display: flex; justify-content: space-between; padding: 0.4rem 0.7rem 0; font-size: 0.8rem; line-height: 1.3; }
.bests > :last-child { text-align: end; }
.bests dt { color: var(--haze); font-size: inherit; font-weight: 400; }
.bests dd { margin: 0; color: var(--gold); font-weight: 600; }

.finished { padding-block: 0.6rem 0.3rem; color: var(--gold); font: italic 1.05rem / 1.3 var(--font-heading); text-align: center; }
