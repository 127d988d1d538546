.lane { position: relative; height: 2.05rem }

.rail {
  position: absolute;
  inset: 0;
  background: linear-gradient(var(--played) 0 0) 0 0.9rem / 100% 0.1rem no-repeat;
  cursor: pointer;
}

/* The trail ends in the flag's pole, which stands on the clock. */
.trail {
  position: absolute;
  inset: 0.75rem auto 0 0;
  box-sizing: content-box;
  margin-left: -1px;
  border-right: 2px solid var(--foreground);
  background: linear-gradient(var(--played) 0 0) 0 0 / 100% 0.4rem no-repeat;
}

.flag {
  position: absolute;
  top: 0.25rem;
  display: flex;
  align-items: center;
  padding: 0 0.5rem 0 0.2rem;
  border-radius: 3px;
  background: var(--foreground);
  color: var(--panel);
  font-size: 0.75rem;
  font-variant-numeric: tabular-nums;
  font-weight: 700;
  line-height: 1.35rem;
  white-space: nowrap;
  cursor: ew-resize;
  touch-action: none;
  scroll-margin-inline: calc(var(--who) + 1rem) 1rem;
}

.flag:focus-visible { outline: 2px solid var(--ring); outline-offset: 1px }
