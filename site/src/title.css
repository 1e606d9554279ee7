.title {
  display: grid;
  grid-template-columns: minmax(0, 5fr) minmax(0, 6fr);
  align-items: center;
  gap: 2.75rem;
  width: min(100%, 74rem);
  margin: auto;
  padding: 1.5rem;
}

.poster { width: 100%; height: auto; border-radius: 1.25rem; box-shadow: 0 16px 40px #0007; }

p, li { margin: 0; }
h1 { margin: 0; font-size: clamp(2.3rem, 5vw, 4rem); line-height: 1; outline: none; }
h2 { margin: 1.3rem 0 0.6rem; font: 700 1.25rem var(--font-heading); }
.lede { margin: 0.6rem 0 1.2rem; color: #f7a6c1; font: italic 1.35rem / 1.25 var(--font-heading); }

.rules {
  display: grid;
  gap: 0.65rem;
  margin: 0;
  padding: 0;
  color: var(--soft);
  font-size: 0.98rem;
  line-height: 1.35;
  list-style: none;
}
.rules li { display: flex; align-items: center; gap: 0.8rem; }
.rules b { display: block; color: var(--paper); }
.rules :global(svg) { flex: none; width: 1.5rem; height: 1.5rem; color: var(--stare); }

.cakes { display: grid; grid-template-columns: repeat(4, minmax(0, 1fr)); gap: 0.6rem; }

.cake {
  display: grid;
  justify-items: center;
  gap: 0.1rem;
  height: auto;
  padding: 0.6rem 0.2rem;
  border: 2px solid transparent;
  border-radius: 1rem;
  background: var(--panel);
  color: var(--paper);
  transition: translate 0.15s, border-color 0.15s;
}
.cake:first-child { border-color: var(--icing); }
.cake:hover { border-color: var(--stare); translate: 0 -3px; }
.cake > :global(svg) { width: 5rem; height: 4.3rem; }
.cake small { color: var(--soft); }

.stars { display: flex; gap: 0.15rem; color: #8b7b9a; }
.won :global(svg) { color: var(--stare); fill: var(--stare); }

@media (max-width: 46rem) {
  .title { grid-template-columns: minmax(0, 1fr); gap: 1.1rem; padding: 1rem; }
  .poster { width: min(100%, 12rem); margin: auto; }
  .rules { font-size: 0.88rem; }
  .lede { font-size: 1.15rem; }
  .cakes { grid-template-columns: repeat(2, minmax(0, 1fr)); }
}

@media (forced-colors: active) {
  .rules :global(svg) { color: CanvasText; }
  .cake > :global(svg) {
    forced-color-adjust: none;
    border-radius: 0.7rem;
    background: var(--panel);
  }
  .won :global(svg) { color: ButtonText; fill: ButtonText; }
}
