svg { flex: none; width: var(--portrait, 2rem); height: var(--portrait, 2rem); }
