.attention { display: flex; flex-direction: column; gap: 0.5rem; min-height: 0 }
ul { display: grid; align-content: start; gap: 0.35rem; margin: 0; padding: 0; list-style: none }

/* The list asks for enough height for seven alerts, and takes any more that the panel has. */
@media screen {
  ul { flex: 1 1 30rem; max-height: max-content; overflow-y: auto }
}

button {
  display: grid;
  gap: 0;
  justify-content: start;
  width: 100%;
  padding: 0.35rem 0.6rem;
  border-radius: 6px;
  background: color-mix(in srgb, var(--caution-fill) 18%, transparent);
  line-height: 1.35;
  text-align: left;
  white-space: normal;
}

button:hover { filter: saturate(1.6) }
button.serious { background: color-mix(in srgb, var(--bad-fill) 13%, transparent) }
.serious b { color: var(--bad) }
small { color: var(--muted-foreground); font-size: 0.78rem }
.all-clear { display: grid; grid-template-columns: auto 1fr; gap: 0.5rem; margin: 0; color: var(--good) }
.all-clear :global(svg) { margin-top: 0.2rem }
