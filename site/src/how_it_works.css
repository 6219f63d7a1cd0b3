blockquote { font: italic 1.15rem / 1.4 var(--font-heading); white-space: pre-line; overflow-wrap: anywhere }
dl { display: grid; grid-template-columns: auto 1fr; gap: 0.5rem 0.75rem }
details p { margin-top: 0.5rem; color: var(--muted-foreground) }
.badge { justify-content: center; min-width: 4rem; background: var(--mark); color: var(--on-mark) }
