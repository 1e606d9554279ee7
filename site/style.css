@import "stet/look";

@palette { color: #e8688a }

:root {
  --night: #221a2b;
  --panel: #33283f;
  --paper: #fdf3e0;
  --ink: #33222b;
  --soft: #c9bbd3;
  --hunch: #9a8fa8;
  --stare: #ffd84d;
  --avoid: #b79bff;
  --alarm: #ff7166;
  --safe: #8fdcae;
  --radius: 0.7rem;
  --font-heading: "Iowan Old Style", "Palatino Linotype", Palatino, Georgia, serif;
}

body { background: var(--night); }
main { background: var(--night); display: flex; min-height: 100dvh; color: var(--paper); }

dialog { background: var(--panel); color: var(--paper); }
h1, h2 { font-family: var(--font-heading); }
:is(dialog footer, .next-steps) > button:not(.primary) { background: #4f4061; }

@media (prefers-reduced-motion: reduce) {
  *, ::before, ::after { animation: none !important; transition: none !important; }
}
