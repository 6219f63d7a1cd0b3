.double .tile { border-color: var(--primary); background: var(--selected) }
.double h3 { color: var(--primary-text) }
summary { color: var(--muted-foreground) }
details[open] summary { margin-bottom: 1rem }

@media print {
  details, button { display: none }
  .tile { break-inside: avoid }
}
