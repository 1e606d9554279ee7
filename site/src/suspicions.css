ol, ul { margin: 0; padding: 0; list-style: none; }

.places { grid-area: top; display: grid; grid-template-columns: repeat(7, minmax(0, 1fr)); margin-bottom: 0.5rem; }

.places li {
  --portrait: 2.3rem;
  position: relative;
  display: grid;
  grid-template-columns: auto minmax(0, 1fr);
  grid-template-areas: "picture name" "picture hides" "bar bar";
  column-gap: 0.3rem;
  margin: 0 0.15rem;
  padding: 0.35rem 0.45rem 0.5rem;
  border: 2px solid transparent;
  border-radius: 0.7rem;
  background: var(--panel);
  line-height: 1.15;
  white-space: nowrap;
}
.places li > :global(svg) { grid-area: picture; }
.places b { grid-area: name; align-self: end; }
.places small { grid-area: hides; color: var(--safe); font-size: 0.78rem; }
.places .bar { grid-area: bar; margin-top: 0.3rem; }

.places .trace small { color: #ffa79f; font-weight: 700; }
.places .plate { background: #6e2230; }
.places .plate small { color: #ffe1dd; }
.places .searched small { color: var(--soft); }
.places .searched > :global(svg) { opacity: 0.35; filter: grayscale(1); }
.places .in-sight { border-color: var(--stare); }

/* Her magnifying glass hangs from the card of the place that she's after, and fills as she searches. */
.lens {
  position: absolute;
  z-index: 2;
  top: calc(100% - 0.35rem);
  left: 50%;
  translate: -50% 0;
  display: grid;
  place-items: center;
  width: 2.3rem;
  height: 2.3rem;
  border-radius: 50%;
  background: radial-gradient(var(--paper) 48%, transparent 51%), conic-gradient(var(--alarm) var(--done), #b9a98f 0);
  color: var(--ink);
  box-shadow: 0 2px 6px #0008;
  animation: pop 0.25s;
}

.bar { display: flex; height: 0.7rem; overflow: hidden; border-radius: 1rem; background: #150f1c; }
.bar i { flex: none; }
.hunch { background: var(--hunch); }
.staring { background: var(--stare); }
.avoiding { background: repeating-linear-gradient(-55deg, var(--avoid) 0 4px, #7e57e8 4px 7px); }
.doubt { background: var(--alarm); }

.legend { display: flex; gap: 0.9rem; margin: 0; color: var(--soft); font-size: 0.8rem; white-space: nowrap; }
.legend i { display: inline-block; width: 1rem; height: 0.6rem; margin-right: 0.35rem; border-radius: 1rem; }

.case {
  grid-area: stage;
  place-self: end start;
  z-index: 1;
  display: grid;
  gap: 0.2rem;
  width: 25%;
  margin: 1rem;
  padding: 0.55rem 0.8rem 0.4rem;
  border-radius: 1rem;
  background: #221a2be6;
}
.case b { color: var(--soft); font-size: 0.8rem; line-height: 1.2; }
.case .bar { margin-bottom: 0.25rem; background: #4a3c59; }

.tally { display: flex; justify-content: space-between; }
.tally li { display: flex; align-items: center; gap: 0.25rem; margin: 0; }
.count { font-size: 1.3rem; font-weight: 700; animation: pop 0.5s; }

@keyframes pop { from { scale: 1.8; } }
