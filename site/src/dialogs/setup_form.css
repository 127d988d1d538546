.setup { width: 26rem }
h2 { margin: 0 }
.stepper { display: grid; grid-template-columns: 1fr auto 2rem auto; align-items: center }
output { font-weight: 700; text-align: center }
