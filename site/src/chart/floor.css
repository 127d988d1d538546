.strip { position: relative; height: 2.1rem; outline: none }
.cell { top: 6px; bottom: 3px; padding: 0 1px }

.mark {
  display: grid;
  place-content: center;
  width: 100%;
  height: 100%;
  min-height: 0;
  padding: 0;
  overflow: hidden;
  border-radius: 4px;
  background: color-mix(in srgb, var(--good) 14%, transparent);
  color: var(--good);
  font-size: 0.68rem;
  font-weight: 700;
}

.mark.lacking { background: var(--caution-fill); color: var(--ink) }
.mark.hole { background: var(--bad-fill); color: #fff }
