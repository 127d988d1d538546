.choices { display: grid; grid-template-columns: repeat(auto-fill, minmax(8.4rem, 1fr)); gap: 0.4rem }

.choice {
  display: flex;
  align-items: center;
  gap: 0.45rem;
  min-width: 0;
  padding: 0.4rem 0.5rem;
  border: 1px solid var(--line);
  border-radius: var(--radius);
  cursor: pointer;
}

.choice :global(input) { flex: none; margin: 0 }
.choice:has(:global(:checked)) { border-color: var(--primary); background: #f083301f }
