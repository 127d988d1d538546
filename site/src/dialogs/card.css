.sub-card { width: 40rem; max-width: calc(100vw - 1rem) }
.sub-card[open] { display: flex; flex-direction: column; gap: 0 }
.sub-card > * { margin: 0 }
header { display: flex; flex-wrap: wrap; gap: 0.5rem 1rem; align-items: start; padding-bottom: 0.75rem }
hgroup { flex: 1 1 14rem }

.legend, li { display: grid; grid-template-columns: 5rem 1fr 1fr 8.5rem; gap: 0.5rem; padding: 0.3rem 0.6rem }
.legend { border-radius: 6px 6px 0 0; background: var(--ink); color: var(--glow); font-size: 0.72rem; font-weight: 700 }
.legend :last-child, .floor { text-align: right }

ol { min-height: 4rem; padding: 0; overflow-y: auto; list-style: none }
li { margin: 0; border-bottom: 1px solid var(--line); break-inside: avoid }
time { font-weight: 700; font-variant-numeric: tabular-nums }
.swaps { grid-column: span 2 }
.swap { display: grid; grid-template-columns: minmax(0, 1fr) minmax(0, 1fr); gap: 0.5rem; overflow-wrap: anywhere }
.swap b { color: var(--good) }

/* The tag sits on the edge of a box that goes round both players. */
.swap.new { position: relative; margin: 0.55rem -5px 2px; padding: 0.3rem 4px 0; border: 1px solid var(--glow); border-radius: 4px }

mark {
  position: absolute;
  top: 0;
  left: -1px;
  translate: 0 -50%;
  padding: 0 4px;
  border-radius: 3px;
  background: var(--glow);
  color: var(--ink);
  font-size: 0.68rem;
  font-weight: 700;
  line-height: 1.2;
  white-space: nowrap;
}

.note { margin: 0; padding-bottom: 0.75rem; font-weight: 600 }
.swap .nobody { color: var(--bad) }
.floor { color: var(--muted-foreground); font-variant-numeric: tabular-nums; word-spacing: 0.3em }
footer { display: flex; justify-content: end; gap: 0.5rem; padding-top: 0.85rem }

@media (max-width: 520px) {
  .legend, li { grid-template-columns: 4.4rem 1fr 1fr; row-gap: 0; padding-inline: 0.3rem }
  .legend :last-child { display: none }
  .floor { grid-column: 2 / -1; font-size: 0.8rem; text-align: left }
}

@media print {
  footer, .segmented { display: none }
  ol { overflow: visible }
  .legend { border-bottom: 2px solid; border-radius: 0; background: none; color: inherit }
}
