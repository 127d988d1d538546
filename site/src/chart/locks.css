.lock { top: calc(100% - 1px); container-type: inline-size }

.lock-bar {
  display: flex;
  align-items: center;
  justify-content: center;
  gap: 2px;
  height: 0.8rem;
  border: 1px dashed var(--foreground);
  border-radius: 3px;
  color: var(--foreground);
  font-size: 0.62rem;
  font-weight: 700;
  line-height: 1;
}

.lock-bar[data-lock="play"] { border-style: solid; background: var(--foreground); color: var(--panel) }
.lock-bar :global(svg) { flex: none; width: 0.55rem; height: 0.55rem; stroke-width: 3 }

/* A short lock has room for its word or its icon, and not both. */
@container (1.7rem <= width < 2.6rem) {
  .lock .lock-bar :global(svg) { display: none }
}

@container (width < 1.7rem) {
  .lock .lock-bar span { display: none }
}
