.replan { width: 30rem }
h2, p { margin: 0 }
.absence { display: flex; align-items: center; justify-content: space-between; gap: 1rem }
.played-until { padding: 0.5rem 0.7rem; border-radius: var(--radius); background: var(--played); font-size: 0.9rem }
