figure { margin: 0; overflow-wrap: normal }
ol { display: flex; column-gap: min(0.375rem, 0.6%); align-items: end; margin: 0; padding: 0; list-style: none }
li { display: flex; flex: 1 1 0; flex-direction: column; gap: 3px; align-items: center; min-width: 0; max-width: 4rem; margin: 0 }
i { align-self: stretch; height: var(--block-height, 1.1rem); border-radius: 0.3rem; background: color-mix(in oklab, var(--primary) 45%, var(--card)) }
.past i { background: var(--border) }
[aria-current] i { background: var(--primary) }
b { color: var(--primary-text); font-size: 0.75rem }
small { height: 1.2rem; color: var(--muted-foreground); font-size: 0.75rem }
figcaption { margin-top: 0.25rem; color: var(--muted-foreground); font-size: 0.8rem }
