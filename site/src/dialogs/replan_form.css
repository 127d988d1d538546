.replan { width: 30rem }
h2, h3, p { margin: 0 }
.absence { display: flex; align-items: center; justify-content: space-between; gap: 1rem }
.played-until { padding: 0.5rem 0.7rem; border-radius: var(--radius); background: var(--played); font-size: 0.9rem }
.repeat { display: grid; gap: 0.5rem; margin-top: 1rem; padding: 0.7rem; border: 1px solid var(--line); border-radius: var(--radius); font-size: 0.9rem }
.repeat h3 { font-size: 1rem }
.repeat button { justify-self: end }
