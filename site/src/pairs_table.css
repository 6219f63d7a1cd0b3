.people { display: flex; flex-wrap: wrap; gap: 0.5rem 1rem; padding-block: 0.375rem }
.person { flex: 1 1 14rem; display: grid; gap: 0.125rem; white-space: normal; overflow-wrap: anywhere }

@media (width >= 60rem) { .people { min-width: 32rem } }
