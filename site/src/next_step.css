.next-step { display: grid; justify-items: start; gap: 0.5rem; width: 100%; margin-top: auto; padding-top: 0.5rem }
p { margin: 0; white-space: pre-line }
.link { display: inline-flex; align-items: center; gap: 0.375rem }
form { width: 100%; gap: 0.5rem }
textarea { width: 100% }

@media print { button { display: none } }
