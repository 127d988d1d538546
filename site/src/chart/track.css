.track { position: relative }
.stint, .tired, .out { top: 5px; bottom: 5px }

.bar {
  display: block;
  width: 100%;
  height: 100%;
  min-height: 0;
  padding: 0;
  border-radius: 5px;
  background: var(--role);
  color: #fff;
  font-size: 0.75rem;
  font-weight: 700;
  text-align: center;
}

.tired {
  border-radius: 0 5px 5px 0;
  background: repeating-linear-gradient(135deg, var(--caution-fill) 0 3px, transparent 3px 7px);
  pointer-events: none;
}

.out {
  display: grid;
  place-items: center;
  overflow: hidden;
  border-radius: 5px;
  background: repeating-linear-gradient(135deg, var(--line) 0 2px, var(--panel) 2px 7px);
  color: var(--bad);
  font-size: 0.7rem;
  font-weight: 700;
}
