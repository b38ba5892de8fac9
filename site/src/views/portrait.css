svg { flex: none; width: var(--portrait, 3.6rem); height: var(--portrait, 3.6rem); border-radius: 50% }
