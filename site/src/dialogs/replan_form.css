.replan { width: 30rem }
h2, p { margin: 0 }
.choices { display: grid; grid-template-columns: repeat(auto-fill, minmax(8.4rem, 1fr)); gap: 0.4rem }

.choice {
  display: flex;
  align-items: center;
  gap: 0.45rem;
  min-width: 0;
  padding: 0.4rem 0.5rem;
  border: 1px solid var(--line);
  border-radius: var(--radius);
  cursor: pointer;
}

.choice input { flex: none; margin: 0 }
.choice:has(:checked) { border-color: var(--primary); background: #f083301f }
.absence { display: flex; align-items: center; justify-content: space-between; gap: 1rem }
.played-until { padding: 0.5rem 0.7rem; border-radius: var(--radius); background: var(--played); font-size: 0.9rem }
