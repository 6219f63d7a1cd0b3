.tally { display: grid; grid-template-columns: repeat(3, auto); gap: 0.75rem; padding: 0.75rem 1rem }
.tally > div { display: grid; grid-template-rows: auto minmax(1rem, auto); align-items: center; align-content: start; gap: 0.375rem }
strong { font-size: clamp(0.8rem, 3vw, 1rem); font-variant-numeric: tabular-nums }
progress { width: 100%; min-width: 0; contain: inline-size }
.coins { display: flex; flex-wrap: wrap; gap: 0.25rem }
.coin { width: 1rem; height: 1rem; border: 1.5px dashed var(--input); border-radius: 50%; transition: background 0.2s }
.kept { border: 0; background: var(--mark) }
