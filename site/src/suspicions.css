ol, ul { margin: 0; padding: 0; list-style: none; }

.places {
  grid-area: top;
  display: grid;
  grid-template-columns: repeat(7, minmax(0, 1fr));
  margin-bottom: 0.5rem;
}

.places li {
  --portrait: 2.3rem;
  position: relative;
  display: grid;
  grid-template-columns: auto minmax(0, 1fr);
  grid-template-areas: "picture name" "picture hides" "bar bar";
  column-gap: 0.3rem;
  margin: 0 0.15rem;
  padding: 0.35rem 0.45rem 0.5rem;
  border: 2px solid transparent;
  border-radius: 0.7rem;
  background: var(--panel);
  line-height: 1.15;
  white-space: nowrap;
}
.places li > :global(svg) { grid-area: picture; }
.places b { grid-area: name; align-self: end; }
.places small { grid-area: hides; color: var(--safe); font-size: 0.78rem; }
.places .bar { grid-area: bar; margin-top: 0.3rem; }

.places .trace small { color: var(--guilty-words); font-weight: 700; }
.places .plate { background: var(--plate-ground); }
.places .plate small { color: #ffe1dd; }
.places .emptied small { color: var(--soft); }
.places .bare > :global(svg) { opacity: 0.35; filter: grayscale(1); }
.places :is(.ready, .away) small {
  justify-self: start;
  padding: 0 0.4em;
  border-radius: 1em;
  color: var(--ink);
  font-weight: 700;
}
.places .ready small { background: var(--safe); }
.places .away small { background: var(--on-the-move); }
.places .in-sight { border-color: var(--stare); }

/* Her magnifying glass hangs from the card of her goal, and fills as she searches. */
.lens {
  --to-do: #b9a98f;
  position: absolute;
  z-index: 2;
  top: calc(100% - 0.35rem);
  left: 50%;
  translate: -50% 0;
  display: grid;
  place-items: center;
  width: 2.3rem;
  height: 2.3rem;
  border-radius: 50%;
  background:
    radial-gradient(var(--paper) 48%, transparent 51%),
    conic-gradient(var(--alarm) var(--done), var(--to-do) 0);
  color: var(--ink);
  box-shadow: 0 2px 6px #0008;
  animation: pop 0.25s;
}

.bar { display: flex; height: 0.7rem; overflow: hidden; border-radius: 1rem; background: #150f1c; }
.bar i { flex: none; }
.hunch { background: var(--hunch); }
.looks { background: var(--stare); }
.avoiding { background: repeating-linear-gradient(-55deg, var(--avoid) 0 4px, #7e57e8 4px 7px); }
.doubt { background: var(--alarm); }

.legend {
  display: flex;
  gap: 0.9rem;
  margin: 0;
  color: var(--soft);
  font-size: 0.8rem;
  white-space: nowrap;
}
.legend i {
  display: inline-block;
  width: 1rem;
  height: 0.6rem;
  margin-right: 0.35rem;
  border-radius: 1rem;
}

.case {
  grid-area: stage;
  place-self: end start;
  z-index: 1;
  display: grid;
  gap: 0.2rem;
  width: 25%;
  min-width: min-content;
  margin: 1rem;
  padding: 0.55rem 0.8rem 0.4rem;
  border-radius: 1rem;
  background: #221a2be6; /* It's --night, with a little of the room showing through. */
}
.case b { color: var(--soft); font-size: 0.8rem; line-height: 1.2; }
.case .bar { margin-bottom: 0.25rem; background: #4a3c59; }

.tally { display: flex; justify-content: space-between; }
.tally li { display: flex; align-items: center; gap: 0.25rem; margin: 0; }
.count { font-size: 1.3rem; font-weight: 700; animation: pop 0.5s; }

@keyframes pop { from { scale: 1.8; } }

/* The cards go by the board's width. What depends on the window's shape is in board.css. */
@container board (max-width: 66rem) {
  .places li { --portrait: 1.6rem; column-gap: 0.2rem; padding-inline: 0.25rem; }
  .places small { font-size: 0.7rem; }
}

/* A narrow card has no room for words about its clue, so its picture has to say it. */
@container board (max-width: 54rem) {
  .places li {
    --portrait: 1.7rem;
    grid-template: "picture" "name" "bar" / minmax(0, 1fr);
    justify-items: center;
    margin: 0 1px;
    padding: 0.2rem 0.15rem 0.5rem;
  }
  .places b { font-size: clamp(0.66rem, 1.7cqw, 0.9rem); font-weight: 600; }
  .places small {
    position: absolute;
    width: 1px;
    height: 1px;
    overflow: hidden;
    clip-path: inset(50%);
  }
  /* A helper's face says who it is, so "Ready" or "Away" can cover its name. */
  .places :is(.ready, .away) small {
    position: static;
    grid-area: name;
    place-self: stretch;
    width: auto;
    height: auto;
    padding: 0;
    overflow: visible;
    clip-path: none;
    font-size: clamp(0.66rem, 1.7cqw, 0.9rem);
    text-align: center;
  }
  .places :is(.ready, .away) b { opacity: 0; }
  .places .bar { justify-self: stretch; margin-top: 0.15rem; }
  .places .trace { background: #5a2a3c; }
  .places .plate { background: #96293a; }
  .lens { width: 1.6rem; height: 1.6rem; top: calc(100% - 0.4rem); font-size: 0.7rem; }
  .case { --portrait: 1.5rem; margin: 0.6rem; }
}

@container board (max-width: 21rem) {
  .places b { letter-spacing: -0.05em; }
}

/* Forced colors take away every background and shadow, so what's said by one is drawn again here,
   to suit a theme that's light or dark. A bar's parts differ in brightness or stripes. */
@media (forced-colors: active) {
  .bar, .legend i, .lens { forced-color-adjust: none; outline: 1px solid CanvasText; }
  .bar, .case, .case .bar { background: Canvas; }
  .hunch { background: #7d728c; }
  .looks, .doubt { background: CanvasText; }
  .avoiding { background: repeating-linear-gradient(-55deg, #8a5cf6 0 4px, Canvas 4px 7px); }
  .lens { --to-do: var(--night); }

  .places li { border-color: Canvas; outline: 1px solid CanvasText; outline-offset: -2px; }
  .places .in-sight { border-color: Highlight; outline: 5px solid Highlight; outline-offset: -3px; }
  .places :is(.ready, .away) small { forced-color-adjust: none; }
}
