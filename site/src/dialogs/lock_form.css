.lock-form { width: 30rem }
h2, p { margin: 0 }
.row { gap: 0.5rem 1.5rem }
.pair { display: grid; grid-template-columns: minmax(0, 1fr) minmax(0, 1fr); gap: 0.75rem }
