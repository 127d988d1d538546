.absence { display: flex; align-items: center; justify-content: space-between; gap: 1rem; margin: 0 }
