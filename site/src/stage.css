.stage {
  grid-area: stage;
  position: relative;
  container-type: inline-size;
  overflow: hidden;
  border-radius: 0.9rem;
}

/* The room's edges glow amber while she turns, and red while she watches. */
.stage::after {
  content: "";
  position: absolute;
  inset: 0;
  border-radius: inherit;
  box-shadow: inset 0 0 0 4px var(--glow), inset 0 0 5vw 0 var(--glow);
  transition: box-shadow 0.15s;
}
.stage.busy { --glow: transparent; }
.stage.turning { --glow: #ffb03a; }
.stage.looking { --glow: #ff4d42; }

.warning-light {
  position: absolute;
  z-index: 1;
  bottom: 0;
  left: 50%;
  translate: -50% 0;
  display: flex;
  align-items: center;
  gap: 0.4em;
  margin: 0;
  padding: 0.15em 0.9em;
  border-radius: 0.8em 0.8em 0 0;
  background: var(--glow);
  color: #1c1016;
  font-weight: 700;
  white-space: nowrap;
}
.busy .warning-light { background: var(--night); color: var(--soft); }

/* The bubble slides over its tail as she crosses the room, so that it never leaves the picture. */
.speech {
  --portrait: 1.7em;
  position: absolute;
  z-index: 3;
  bottom: 87%;
  left: var(--x);
  translate: calc(-1 * var(--x)) 0;
  display: flex;
  align-items: center;
  gap: 0.35em;
  margin: 0;
  padding: 0.25em 0.8em;
  border-radius: 0.7em;
  background: #fff;
  color: var(--ink);
  font: 600 max(0.72rem, 1.45cqw) / 1.3 var(--font-heading);
  white-space: nowrap;
  box-shadow: 0 2px 8px #0006;
}
.speech::after {
  content: "";
  position: absolute;
  z-index: -1;
  top: calc(100% - 0.4em);
  left: calc(var(--x) - 0.35em);
  width: 0.7em;
  height: 0.7em;
  background: inherit;
  rotate: 45deg;
}
.speech.outcry { padding-block: 0.1em; background: #ffe9a8; animation: blurt 0.3s; }

@keyframes blurt { from { scale: 1.35; } }

@container (max-width: 40rem) {
  .speech { bottom: auto; top: 0.2rem; padding-block: 0.1em; }
  .warning-light { padding-inline: 0.5em; font-size: 0.68rem; }
}

@media (forced-colors: active) {
  .stage::after, .warning-light { forced-color-adjust: none; }
}
