.banner { --overlap-width: 6rem; display: grid; justify-items: center; gap: 0.625rem; padding: 2rem 1rem; border-radius: calc(var(--radius) * 2); background: linear-gradient(100deg, var(--selected), var(--warning-soft)); text-align: center }
.banner > * { margin: 0 }
.banner h2 { font-size: 1.75rem }
