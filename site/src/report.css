.report {
  --beat: 0.35s;
  display: grid;
  grid-template-columns: minmax(0, 3fr) minmax(0, 2fr);
  gap: 1.25rem;
  width: min(100%, 70rem);
  margin: auto;
  padding: 1.25rem;
}

ol, ul { margin: 0; padding: 0; list-style: none; }
p, li { margin: 0; }

.notebook {
  padding: 1.3rem 1.6rem;
  border-left: 0.9rem solid #b4533a;
  border-radius: 0.4rem 1rem 1rem 0.4rem;
  background: var(--paper);
  color: var(--ink);
  font: 1.05rem / 1.3 var(--font-heading);
}

h1 {
  margin: 0;
  padding-bottom: 0.7rem;
  border-bottom: 2px solid #d9c4a0;
  font-size: 2rem;
  outline: none;
}
h1 small {
  display: block;
  color: #76605a;
  font-size: 1rem;
  font-style: italic;
  font-weight: 400;
  letter-spacing: 0;
}

.notebook li {
  --portrait: 2.3rem;
  display: grid;
  grid-template-columns: auto 1fr auto;
  align-items: center;
  gap: 0.9rem;
  padding: 0.35rem 0;
  border-bottom: 1px solid #e6d5b5;
  animation: appear 0.4s calc(var(--line) * var(--beat)) backwards;
}
.notebook li span { display: flex; }
time { color: #a8413c; font-weight: 700; }

.summing-up { padding-top: 0.9rem; font-size: 1.15rem; font-style: italic; }
.summing-up, .reveal { animation: appear 0.5s calc((var(--lines) + 1) * var(--beat)) backwards; }

.verdict {
  display: grid;
  align-content: center;
  gap: 1.1rem;
  padding: 1.3rem;
  border-radius: 1rem;
  background: var(--panel);
  text-align: center;
}
.reveal { display: grid; justify-items: center; gap: 0.6rem; }
.aftermath { display: flex; align-items: center; gap: 0.7rem; color: var(--soft); font-size: 1rem; }
.aftermath:has(svg) { max-width: 20rem; text-align: left; }
.aftermath svg { flex: none; width: 4.5rem; }
h2 { margin: 0; font: 700 2rem / 1.1 var(--font-heading); }

.lineup { --portrait: 7rem; display: flex; justify-content: center; gap: 0.3rem; }

.goals { display: grid; gap: 0.3rem; margin-top: 0.4rem; color: #a395b0; text-align: left; }
.goals li { display: flex; align-items: center; gap: 0.5rem; }
.goals :global(svg) { flex: none; width: 1.4rem; height: 1.4rem; }
.goals .won { color: var(--paper); }
.won :global(svg) { color: var(--stare); fill: var(--stare); }

.next-steps { display: flex; flex-wrap: wrap; justify-content: center; gap: 0.5rem; }

@keyframes appear { from { opacity: 0; translate: 0 0.5rem; } }

@media (max-width: 46rem) {
  .report { grid-template-columns: minmax(0, 1fr); gap: 0.75rem; padding: 0.75rem; }
  .notebook { padding: 1rem; font-size: 0.95rem; }
}

@media (forced-colors: active) {
  .won :global(svg) { color: CanvasText; fill: CanvasText; }
}
