.player-form { width: 30rem }
h2, p { margin: 0 }
.pair { display: grid; grid-template-columns: minmax(0, 1fr) minmax(0, 1fr); gap: 0.75rem; align-items: start }
.identity { grid-template-columns: minmax(0, 1fr) 5rem }
.pair input { width: 100%; min-width: 0 }
.roles { display: grid; grid-template-columns: repeat(auto-fill, minmax(9.5rem, 1fr)); gap: 0.5rem }
.aside { margin-right: auto }
