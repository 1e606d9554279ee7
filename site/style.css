@import "stet/look";

/* The build reads this color, so it can't be a variable. --icing repeats it. */
@palette { color: #e8688a }

:root {
  --night: #221a2b;
  --panel: #33283f;
  --paper: #fdf3e0;
  --ink: #33222b;
  --soft: #c9bbd3;
  --icing: #e8688a;
  --hunch: #9a8fa8;
  --stare: #ffd84d;
  --avoid: #b79bff;
  --alarm: #ff7166;
  --safe: #8fdcae;
  /* Someone on the move: her route on the chart, or a helper that's away. */
  --on-the-move: #9fd8ff;
  /* The ground behind the plate's place, and words about a clue against the dog. */
  --plate-ground: #6e2230;
  --guilty-words: #ffa79f;
  --card-shadow: 0 10px 24px #0007;
  --radius: 0.7rem;
  --font-heading: "Iowan Old Style", "Palatino Linotype", Palatino, Georgia, serif;
}

body { background: var(--night); }
main { background: var(--night); display: flex; min-height: 100dvh; color: var(--paper); }

dialog { background: var(--panel); color: var(--paper); }
h1, h2 { font-family: var(--font-heading); }
:is(dialog footer, .next-steps) > button:not(.primary) { background: #4f4061; }

@media (prefers-reduced-motion: reduce) {
  *, ::before, ::after { animation: none !important; transition: none !important; }
}
