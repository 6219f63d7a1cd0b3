.columns { --column-width: 11rem; --gap: 0.75rem }
