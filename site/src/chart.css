figure {
  --lane: #2a2135;
  grid-column: 1 / -1;
  margin: 0;
  padding: 0.8rem 1.2rem;
  border-radius: 1rem;
  background: var(--panel);
}

figcaption {
  display: flex;
  flex-wrap: wrap;
  align-items: baseline;
  gap: 0.2rem 1.2rem;
  margin: 0 0 0.3rem;
  color: var(--soft);
}
figcaption b { margin-right: auto; color: var(--paper); font: 700 1.15rem var(--font-heading); }
figcaption i {
  display: inline-block;
  width: 1.3rem;
  height: 0.25rem;
  margin-right: 0.4rem;
  border-radius: 1rem;
  background: currentColor;
  vertical-align: middle;
}

.scroller { overflow-x: auto; }
.scroller > svg { display: block; width: 100%; min-width: 44rem; }

text { fill: var(--soft); font-size: 13px; }
.lane rect { fill: var(--lane); }
.plate text { fill: var(--guilty-words); font-weight: 700; }

polyline { fill: none; stroke: currentColor; stroke-linecap: round; stroke-linejoin: round; }
.band { color: var(--plate-ground); stroke-width: 24; stroke-linecap: butt; }
figcaption .band { height: 0.8rem; border-radius: 0.2rem; }
.route { color: var(--on-the-move); stroke-width: 2.5; }
.glance { color: var(--stare); stroke-width: 4; }

.pin { --portrait: 24px; }
.pin circle { fill: var(--night); stroke: var(--on-the-move); stroke-width: 2; }

/* The lanes stay dark under forced colors, so each mark in the key has some lane behind it. */
@media (forced-colors: active) {
  figcaption i { forced-color-adjust: none; margin-right: 0.6rem; outline: 3px solid var(--lane); }
  text, .plate text { fill: CanvasText; }
  .band { color: #c8405a; }
}
