svg { flex: none; width: var(--portrait, 2rem); height: var(--portrait, 2rem); }

/* They're drawn for a dark card, and a forced theme's may be white. */
@media (forced-colors: active) {
  svg { forced-color-adjust: none; border-radius: 25%; background: var(--panel); }
}
