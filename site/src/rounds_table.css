.marks { display: inline-flex; flex-wrap: wrap; gap: 0.4rem; align-items: center; vertical-align: middle }
.mark { display: inline-grid; flex: none; place-items: center; width: 1.35rem; height: 1.35rem; border: 2px solid var(--primary); border-radius: 50% }
.mark.done { border-color: var(--success); background: var(--success); color: var(--card) }
.mark :global(svg) { width: 0.85rem; height: 0.85rem; stroke-width: 3.5 }
.mark.taken { background: var(--primary) }
.mark.open { background: var(--tint) }
.mark.proposed { border-style: dashed }
.mark.withdrawn { border-color: var(--muted-foreground); background: linear-gradient(45deg, transparent 44%, var(--muted-foreground) 44% 56%, transparent 56%) }
.mark.closed { border-color: var(--muted-foreground); border-style: dotted }
.mark.unmet { border: 0; background: radial-gradient(circle, var(--input) 20%, transparent 24%) }

.legend { display: flex; flex-wrap: wrap; gap: 0.25rem 1.25rem; padding: 0; list-style: none; color: var(--muted-foreground); font-size: 0.85rem }
.legend li { display: flex; gap: 0.35rem; align-items: center; margin: 0 }
.legend .mark { scale: 0.8 }

.name { display: inline-flex; flex-wrap: wrap; gap: 0.25rem 0.5rem; align-items: center }
select { width: 5.5rem; min-height: 2rem; padding-block: 0 }
