blockquote { margin: 0; padding: 0; border: 0; font: italic 1.15rem / 1.4 var(--font-heading); white-space: pre-line; overflow-wrap: anywhere }
dl { display: grid; grid-template-columns: auto 1fr; align-items: center; gap: 0.5rem 0.75rem }
dt, dd { margin: 0 }
details p { margin-top: 0.5rem; color: var(--muted-foreground) }
.badge { justify-content: center; min-width: 4rem; background: var(--mark); color: var(--on-mark) }
