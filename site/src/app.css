/* These lie at the foot of the window, as Stet's own notices do on the other screens. */
.notices {
  position: fixed;
  z-index: 4;
  inset: auto 1rem 1rem;
  display: grid;
  justify-content: center;
  gap: 0.5rem;
  background: none;
  pointer-events: none;
}
.notices > :global(div) {
  display: flex;
  align-items: center;
  gap: 1rem;
  padding: 0.5rem 0.5rem 0.5rem 1rem;
  border: 1px solid transparent;
  border-radius: var(--radius);
  background: var(--paper);
  color: var(--ink);
  box-shadow: var(--card-shadow);
  pointer-events: auto;
}
