.replan { width: 30rem }
h2, p { margin: 0 }
