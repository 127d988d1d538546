.changes { display: flex; flex-wrap: wrap; gap: 0.35rem; margin: 0; padding-bottom: 0.75rem }
.change { display: inline-flex; align-items: center; gap: 0.35rem; padding: 2px 0.6rem 2px 2px; border-radius: 1rem; background: var(--paper); font-size: 0.85rem }
.trouble { margin: 0; padding-bottom: 0.75rem; color: var(--caution); font-weight: 600 }
