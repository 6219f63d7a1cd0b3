.person { display: grid; gap: 0.125rem; padding-block: 0.375rem }
