.fields { flex: 1; display: grid; gap: 0.5rem; grid-template-columns: repeat(auto-fit, minmax(min(16rem, 100%), 1fr)) }
.fields input { width: 100% }

/* A field that shrank as it was emptied would move the button too. */
textarea { field-sizing: fixed }
