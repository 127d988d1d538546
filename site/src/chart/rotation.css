.rotation { display: grid; grid-template-columns: minmax(0, 1fr); gap: 0.6rem; align-content: start; padding-block: 0.75rem }
.hint { margin: 0; color: var(--muted-foreground); font-size: 0.9rem }
.hint b { color: var(--foreground) }
footer { display: flex; flex-wrap: wrap; align-items: center; justify-content: space-between; gap: 0.5rem 1rem }

.legend { display: flex; flex-wrap: wrap; gap: 0.25rem 1rem; margin: 0; padding: 0; color: var(--muted-foreground); font-size: 0.78rem }
.legend li { display: flex; align-items: center; gap: 0.35rem; margin: 0 }
.legend i { width: 1.1rem; height: 0.7rem; border-radius: 3px }
.legend :global(.lock-bar) { width: 1.5rem }
.key-tired { background: repeating-linear-gradient(135deg, var(--caution-fill) 0 3px, #64708a 3px 7px) }
.key-lacking { background: var(--caution-fill) }
.key-hole { background: var(--bad-fill) }
.key-played { background: var(--played) }
.legend .key-gained { height: 3px; background: #f08330 }

/* The chart has many tab stops, so the keyboard gets a way past it. */
.skip { justify-self: start }
.skip:not(:focus) { position: absolute; clip-path: inset(50%) }
