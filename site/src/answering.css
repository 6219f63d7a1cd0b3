.answering { display: grid; gap: 1.5rem 3rem; align-items: start }
.marking { display: flex; flex-direction: column; gap: 1rem; min-width: 0 }

.idea { flex-wrap: wrap; align-items: center; gap: 0.5rem 1rem; padding-block: 0.875rem }
.words { flex: 1 1 16rem }
.words h3, .words small { margin: 0 }
.words .row { gap: 0.125rem 0.5rem }
.choices { flex: none; display: flex; gap: 0.375rem }
.choices button { width: 5rem; min-height: 2.5rem; border: 1px solid var(--input); border-radius: 2rem; background: var(--card) }
.choices button:hover { border-color: var(--mark); box-shadow: 0 0 0 1px var(--mark) }
.choices button[aria-pressed=true] { border-color: var(--mark); background: var(--mark); color: var(--on-mark); font-weight: 700 }
.choices .spent { border-style: dashed; background: none; color: var(--muted-foreground) }

@media (width >= 60rem) {
  .answering { grid-template-columns: 1fr 19rem }
  .marking { order: -1 }
}

@media (width < 36rem) {
  .choices, .choices button { flex: 1 1 100% }
}
