form { max-width: none }
.stack { --gap: 0.75rem }
