.track { position: relative; margin-bottom: var(--lock-lane) }
.stint, .tired, .out { top: 5px; bottom: 5px }

.bar {
  display: block;
  width: 100%;
  height: 100%;
  min-height: 0;
  padding: 0;
  border-radius: 5px;
  background: var(--role);
  color: #fff;
  font-size: 0.75rem;
  font-weight: 700;
  text-align: center;
}

/* The length lies over the overdue stripes, on a patch of its bar's color. */
.bar span { position: relative; z-index: 1; padding: 1px 3px; border-radius: 3px; background: var(--role) }

.tired {
  border-radius: 0 5px 5px 0;
  background: repeating-linear-gradient(135deg, var(--caution-fill) 0 3px, transparent 3px 7px);
  pointer-events: none;
}

.out {
  display: grid;
  place-items: center;
  overflow: hidden;
  border-radius: 5px;
  background: repeating-linear-gradient(135deg, var(--line) 0 2px, var(--panel) 2px 7px);
  color: var(--bad);
  font-size: 0.7rem;
  font-weight: 700;
}

.track:focus { outline: none }
.bar { cursor: grab }

/* A handle reaches a little way outside its bar, so that it's easy to catch. */
.handle {
  position: absolute;
  top: -5px;
  bottom: -5px;
  z-index: 3;
  width: calc(5px + min(9px, 30%));
  outline: none;
  cursor: ew-resize;
  touch-action: none;
}

.handle[data-side="start"] { left: -5px }
.handle[data-side="end"] { right: -5px }

.handle::after {
  content: "";
  position: absolute;
  top: 12px;
  bottom: 12px;
  width: 2px;
  border-radius: 2px;
  background: #fff9;
}

.handle[data-side="start"]::after { left: 7px }
.handle[data-side="end"]::after { right: 7px }

.handle:is(.linked, :focus-visible)::after {
  top: 3px;
  bottom: 3px;
  width: 7px;
  margin: 0 -4px;
  background: var(--glow);
  box-shadow: 0 0 0 1.5px var(--ink);
}

.rest, .proposed { top: 5px; bottom: 5px }

.bench {
  display: block;
  width: 100%;
  height: 100%;
  min-height: 0;
  padding: 0;
  border-radius: 5px;
  cursor: cell;
}

.bench:hover { background: color-mix(in srgb, var(--role) 10%, transparent) }

.proposed {
  border: 2px dashed var(--foreground);
  border-radius: 5px;
  background: color-mix(in srgb, var(--role) 25%, transparent);
  pointer-events: none;
}

.gained { bottom: 1px; height: 3px; border-radius: 2px; background: #f08330; pointer-events: none }
.out button { width: 100%; height: 100%; min-height: 0; padding: 0; justify-content: center; font: inherit; text-align: center }
