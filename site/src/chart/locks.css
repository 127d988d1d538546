.lock { top: calc(100% - 1px); display: flex }
.part { flex-basis: 0; container-type: inline-size }

.lock-bar {
  display: flex;
  align-items: center;
  justify-content: center;
  gap: 2px;
  height: 0.8rem;
  border: 1px dashed var(--foreground);
  border-radius: 3px;
  color: var(--foreground);
  font-size: 0.62rem;
  font-weight: 700;
  line-height: 1;
}

.lock-bar[data-lock="play"] { border-style: solid; background: var(--foreground); color: var(--panel) }
.lock-bar :global(svg) { flex: none; width: 0.55rem; height: 0.55rem; stroke-width: 3 }

.lock-bar.broken {
  gap: 0;
  border-color: var(--bad);
  background: repeating-linear-gradient(135deg, var(--bad) 0 2px, var(--panel) 2px 5px);
  color: var(--bad);
}

/* The cross and the word lie over the stripes, on a patch of the panel's color. */
.lock-bar.broken :global(:is(svg, span)) { box-sizing: content-box; height: 100%; padding-inline: 1px; background: var(--panel) }
.lock-bar.broken :global(svg) { width: 0.65rem; stroke-width: 4.5 }

/* A short lock has room for its word or its icon, and not both. A broken one keeps its cross. */
@container (1.7rem <= width < 2.6rem) {
  .lock .lock-bar:not(.broken) :global(svg), .lock .lock-bar.broken span { display: none }
}

@container (width < 1.7rem) {
  .lock .lock-bar span { display: none }
}
