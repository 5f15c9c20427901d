.notes { display: grid; flex-basis: 100%; gap: 0.35rem; min-width: 0; padding: 0.75rem 1rem; border-radius: calc(var(--radius) - 0.25rem); background: var(--muted) }
.notes > * { display: flex; gap: 0.5rem; margin: 0; white-space: pre-line }
.notes :global(svg) { flex: none; margin-top: 0.2em; color: var(--muted-foreground) }
.notes small { color: var(--muted-foreground) }
h2 { --gap: 0.5rem }
textarea { min-height: 5.5rem }
