/* The board is as wide as it can be while all of it fits in the window. */
.board {
  /* The room's width over its height, which is 1190 by 560 in art/scene.stet. */
  --room-shape: 2.125;
  /* The height kept for all but the room: the heading, the cards, the advice and the gaps. */
  --rest-of-board: 13.5rem;
  --widest-that-fits: calc((100dvh - var(--rest-of-board)) * var(--room-shape));
  position: relative;
  container: board / inline-size;
  /* This layout needs 46rem for its words, and stops growing at 96rem. */
  width: min(100%, max(46rem, var(--widest-that-fits)), 96rem);
  margin: auto;
  padding: 0.5rem 0.75rem;
}

.waiting :global(.figure *), .waiting :global(.helper *) { animation-play-state: paused; }

header {
  display: flex;
  align-items: center;
  gap: 0.5rem;
  min-height: 2.75rem;
  margin-bottom: 0.4rem;
}
h1 { margin: 0 auto 0 0; font-size: 1.4rem; }

.clock { display: flex; align-items: center; gap: 0.7rem; white-space: nowrap; }
.clock b { font-size: 1.4rem; font-variant-numeric: tabular-nums; }
.clock progress { width: 11rem; }
.clock span { display: flex; align-items: center; gap: 0.3rem; color: var(--soft); }

.table {
  display: grid;
  grid-template-columns: 1fr 1fr;
  grid-template-areas: "top top" "stage stage";
  touch-action: none;
  user-select: none;
  -webkit-user-select: none;
  -webkit-tap-highlight-color: transparent;
}

.hold {
  grid-area: stage;
  place-self: end;
  z-index: 1;
  display: grid;
  gap: 0;
  place-content: center;
  width: 25%;
  min-width: min-content;
  height: 21%;
  margin: 1rem;
  border: 0;
  border-radius: 1.2rem;
  background: var(--paper);
  color: var(--ink);
  box-shadow: 0 6px 0 #c9a97a, 0 10px 18px #0006;
  transition: translate 0.06s, box-shadow 0.06s;
}
.hold b { font: 700 1.45rem var(--font-heading); }
.hold small { color: inherit; }
.hold[aria-pressed="true"] {
  background: var(--stare);
  translate: 0 5px;
  box-shadow: 0 1px 0 #b98a12;
}
.hold:disabled { visibility: hidden; }

.under {
  display: flex;
  align-items: center;
  justify-content: space-between;
  gap: 1rem;
  min-height: 2.6rem;
}
.advice { margin: 0; font: italic 1.05rem / 1.15 var(--font-heading); }

.briefing {
  position: absolute;
  z-index: 2;
  right: 1.75rem;
  bottom: 4.25rem;
  display: grid;
  gap: 0.7rem;
  width: 31%;
  min-width: min-content;
  padding: 1rem;
  border-radius: 1rem;
  background: var(--paper);
  color: var(--ink);
  box-shadow: var(--card-shadow);
}
.briefing p { margin: 0; font-size: 1.05rem; }
.briefing div { display: grid; grid-template-columns: 1fr auto; gap: 0.5rem; }
.briefing .ghost { color: var(--ink); background: #ecdcbd; }
.briefing b { color: #b3261e; }
.briefing.long {
  inset: auto 0.75rem 3.1rem;
  width: auto;
  grid-template-columns: 1fr minmax(0, 2fr);
  gap: 0.4rem 1.2rem;
  padding-block: 0.7rem;
}
.errands {
  grid-area: 1 / 2 / 3;
  display: grid;
  gap: 0.25rem;
  align-content: center;
  margin: 0;
  padding: 0;
  font-size: 0.92rem;
  line-height: 1.25;
  list-style: none;
}
.errands li { margin: 0; }

/* Three shapes of window change that layout, and no window has two of them. A window is narrow if
   it has 46rem or less, short if it has 32rem or less, and upright if it's at most 19/20 as wide as
   it's high. All of a shape's rules are here, even those for the parts that suspicions.stet and
   stage.stet draw, so that its condition is written only once. */

/* Small and wide: the full layout stays, with smaller lettering to leave the heading its room. */
@media (max-width: 46rem) and (height > 32rem) and (aspect-ratio > 19 / 20) {
  h1 { font-size: 1.15rem; }
  .clock progress { width: 4rem; }
  .hold { margin: 0.6rem; }
  .hold b { font-size: 1.15rem; }
  .briefing.long { bottom: 3.6rem; }

  .board :global(.legend) { flex-direction: column; gap: 0; margin-top: 0.3rem; line-height: 1.15; }
  .board :global(.case b) { white-space: nowrap; }
}

/* Narrow and upright: nothing covers the room, and the button fills the space under the thumb. */
@media (max-width: 46rem) and (max-aspect-ratio: 19 / 20) {
  .board {
    /* The counts and the button need height of their own now, so a low window narrows the board. */
    --rest-of-board: 25.5rem;
    display: flex;
    flex-direction: column;
    width: min(100%, max(20rem, var(--widest-that-fits)));
    height: 100dvh;
    min-height: 34rem;
    max-height: 60rem;
    padding: 0.4rem;
  }
  header { flex-wrap: wrap; gap: 0 0.2rem; padding-inline: 0.2rem; }
  h1 { font-size: 1.15rem; }
  .clock { order: 1; width: 100%; }
  .clock progress { flex: 1; }

  .table {
    flex: 1;
    grid-template: "top" auto "stage" auto "case" auto "hold" 1fr / minmax(0, 1fr);
  }
  .hold { grid-area: hold; width: 100%; height: auto; place-self: stretch; margin: 0 0 0.5rem; }
  .under {
    flex-direction: column;
    justify-content: center;
    gap: 0.3rem;
    min-height: 4.2rem;
    text-align: center;
  }
  .briefing { inset: auto 0.4rem 5rem; width: auto; }
  .briefing.long {
    inset: auto 0.4rem 0.4rem;
    grid-template-columns: minmax(0, 1fr);
    padding-inline: 0.7rem;
  }
  .briefing.long p { font-size: 0.95rem; line-height: 1.25; }
  .errands { grid-area: auto; font-size: 0.82rem; }

  .board :global(.places) { margin-bottom: 1.2rem; }
  .board :global(.case) {
    --portrait: 2rem;
    grid-area: case;
    width: 100%;
    margin: 0.5rem 0;
    background: var(--panel);
  }
  .board :global(.tally) { justify-content: space-around; }
  .board :global(.legend) { gap: 0.5rem; font-size: min(0.8rem, 3.6vw); }
  .board :global(.legend i) { width: 0.6rem; margin-right: 0.25rem; }
  .board :global(.warning-light) { left: 0; translate: none; border-top-left-radius: 0; }
}

/* Short and sideways, as a phone may be: the room takes all the height that it can. */
@media (max-height: 32rem) and (orientation: landscape) {
  .board {
    /* The heading and the advice shrink to a small line each, and the cards are lower. */
    --rest-of-board: 7.4rem;
    width: min(100%, var(--widest-that-fits));
    padding: 0.2rem;
  }
  header { min-height: 2rem; margin: 0; }
  /* These have room for one line each, so they may be wider than the room. */
  header, .under { margin-inline: min(0px, (100% - min(33rem, 96vw)) / 2); }
  h1, .clock b { font-size: 1rem; }
  .clock progress { width: 4rem; }
  .hold { margin: 0.5rem; padding-inline: 0.3rem; }
  .hold b { font-size: 1rem; }
  .hold small { display: none; }
  .under { min-height: 1.4rem; justify-content: center; }
  .advice { font-size: 0.85rem; }
  .briefing { right: 0.6rem; bottom: 2rem; width: 45%; gap: 0.3rem; padding: 0.5rem; }
  .briefing p { font-size: 0.85rem; }
  .briefing.long {
    inset: auto min(0px, (100% - min(46rem, 96vw)) / 2) 0.2rem;
    grid-template-columns: 13rem minmax(0, 1fr);
    gap: 0.2rem 0.6rem;
    padding-block: 0.4rem;
  }
  .errands { gap: 0.1rem; font-size: 0.75rem; line-height: 1.15; }

  .board :global(.places) { margin-bottom: 0.2rem; }
  .board :global(.places li) { --portrait: 1.4rem; padding: 0 0.15rem 0.3rem; }
  .board :global(.case) { --portrait: 1.2rem; gap: 0; margin: 0.4rem; padding: 0.2rem 0.5rem; }
  .board :global(.case b) { font-size: 0.62rem; }
  .board :global(.case b:last-of-type) { display: none; }
  .board :global(.count) { font-size: 0.9rem; }
  .board :global(.legend) { display: none; }
}

@media (forced-colors: active) {
  progress { outline: 1px solid CanvasText; }
  progress::-webkit-progress-value { background: CanvasText; }
  progress::-moz-progress-bar { background: CanvasText; }
}
