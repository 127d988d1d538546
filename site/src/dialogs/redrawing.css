.played-until { margin: 0; padding: 0.5rem 0.7rem; border-radius: var(--radius); background: var(--played); font-size: 0.9rem }
