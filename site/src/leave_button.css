/* A thumb that's aimed at the last mark, or at sealing, shouldn't land here. */
.leaving { margin-top: 4.5rem }
.leaving button { color: var(--muted-foreground); text-decoration: underline }
