.link-line {
  position: absolute;
  z-index: 5;
  width: 2px;
  margin-left: -1px;
  background: var(--foreground);
  pointer-events: none;
}

.link-label {
  position: absolute;
  bottom: 100%;
  left: 50%;
  padding: 2px 8px;
  border-radius: 6px;
  background: var(--foreground);
  box-shadow: 0 0 0 1px var(--panel);
  color: var(--panel);
  font-size: 0.75rem;
  font-weight: 600;
  white-space: nowrap;
}
