.badge { margin-inline-start: 0.25rem }
