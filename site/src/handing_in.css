.handing-in { max-width: 36rem }
.handing-in p { margin: 0 }
.card { --gap: 0.5rem }
.card button { align-self: end }
button { min-height: 2.75rem }
input { width: 100% }
