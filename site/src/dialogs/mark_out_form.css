.replan { width: 30rem }
h2 { margin: 0 }
