.scroller { overflow-x: auto; overscroll-behavior-x: contain }

.chart {
  --who: 11.5rem;
  --total: 4.4rem;
  --lock-lane: 0rem;
  --row: calc(2.25rem + var(--lock-lane));
  user-select: none;
  -webkit-user-select: none;
}

.chart.with-locks { --lock-lane: 0.9rem }

/* On paper, the chart shrinks to fit. */
@media screen {
  .chart { min-width: 54rem }
}

.line { display: grid; grid-template-columns: var(--who) minmax(0, 1fr) var(--total) }
.players { position: relative; border-top: 1px solid var(--line); outline: none }
.players .line { height: var(--row); border-bottom: 1px solid var(--line) }

.who {
  position: sticky;
  left: 0;
  z-index: 4;
  display: flex;
  align-items: center;
  gap: 0.4rem;
  padding-right: 0.5rem;
  background: var(--panel);
}

.name { flex: 1; overflow: hidden; font-weight: 600; text-overflow: ellipsis; white-space: nowrap }
.heading { color: var(--muted-foreground); font-size: 0.72rem; font-weight: 600 }

.total {
  display: grid;
  align-content: center;
  gap: 2px;
  padding-left: 0.6rem;
  color: var(--muted-foreground);
  font-size: 0.72rem;
  font-variant-numeric: tabular-nums;
  line-height: 1.2;
  text-align: right;
  white-space: nowrap;
}

.total b { color: var(--foreground); font-size: 0.9rem }
.total.over, .total.over b { color: var(--bad) }
.gauge { height: 3px; border-radius: 2px; background: var(--line) }
.gauge i { display: block; height: 100%; border-radius: 2px; background: var(--muted-foreground) }
.over .gauge i { background: var(--bad) }

.backdrop {
  position: absolute;
  inset: 0 var(--total) 0 var(--who);
  background: linear-gradient(to right, color-mix(in srgb, var(--line) 50%, transparent) 1px, transparent 0) 0 / 2.5%;
}

.played, .period, .lacking, .gap, .playhead { height: 100% }
.played { border-right: 2px dashed var(--foreground); background: var(--played) }
.period { border-left: 1px solid color-mix(in srgb, var(--foreground) 30%, transparent) }
.lacking { background: color-mix(in srgb, var(--caution-fill) 22%, transparent) }
.gap { background: color-mix(in srgb, var(--bad-fill) 16%, transparent) }

.playhead {
  z-index: 2;
  border-left: 2px solid #f08330;
  background: #f0833026;
  pointer-events: none;
}

@media (max-width: 700px) {
  .chart { --who: 7.5rem }
  .who :global(.tags) { display: none }
  .name { font-size: 0.8rem }
}

.edit { display: flex; flex: 1; align-items: center; gap: 0.4rem; min-width: 0; min-height: 0; height: 100%; padding: 0; text-align: left }
.edit:hover .name { color: var(--primary-text); text-decoration: underline }

/* Halftime cuts a notch in each bar that crosses it, since a run starts over there. */
.halftime {
  position: absolute;
  inset: 0 auto 0 calc(50% - 1.5px);
  z-index: 1;
  width: 3px;
  background: linear-gradient(#0000 5px, var(--panel) 0 11px, #0000 0 calc(2.25rem - 12px), var(--panel) 0 calc(2.25rem - 6px), #0000 0) 0 0 / 100% var(--row);
  pointer-events: none;
}

.playhead { scroll-margin: 5rem 3rem 3rem calc(var(--who) + 3rem) }
.who :global(.tags) { flex-wrap: wrap; justify-content: end; max-width: 4.9rem }

@media (min-width: 1400px) {
  .chart { --who: 13.5rem }
}

@media screen and (pointer: coarse) {
  .chart { min-width: 62rem }
}

@media print {
  .name { font-size: 0.85rem }
}
