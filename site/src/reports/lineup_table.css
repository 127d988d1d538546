.five { display: grid; grid-template-columns: repeat(auto-fill, 6.6rem); gap: 0.25rem; width: min(34rem, 62vw) }
.verdict { display: grid; color: var(--good); text-align: left }
.short { color: var(--bad) }
.lacking { color: var(--caution); font-weight: 700 }
.times { display: flex; flex-wrap: wrap; gap: 0 0.9rem }
.times button { white-space: nowrap }

@media (min-width: 1000px) {
  .verdict { min-width: 10rem }
}

@media print, (max-width: 700px) {
  .five { display: flex; flex-wrap: wrap; gap: 0.3rem 0.7rem; width: auto }
}
