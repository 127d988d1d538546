h3, p { margin: 0 }
.repeat { display: grid; gap: 0.5rem; margin-top: 1rem; padding: 0.7rem; border: 1px solid var(--line); border-radius: var(--radius); font-size: 0.9rem }
.repeat h3 { font-size: 1rem }
.repeat button { justify-self: end }
