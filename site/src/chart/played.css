.lane { position: relative; height: 1.9rem }

/* The trail ends in the flag's pole, which stands on the clock. */
.trail {
  position: absolute;
  inset: 0.6rem auto 0 0;
  box-sizing: content-box;
  margin-left: -1px;
  border-right: 2px solid var(--foreground);
  background: linear-gradient(var(--played) 0 0) 0 0 / 100% 0.4rem no-repeat;
}

.flag {
  position: absolute;
  top: 0.1rem;
  padding: 0 0.5rem;
  border-radius: 3px;
  background: var(--foreground);
  color: var(--panel);
  font-size: 0.75rem;
  font-variant-numeric: tabular-nums;
  font-weight: 700;
  line-height: 1.35rem;
  white-space: nowrap;
}
