.welcome {
  --overlap-width: 7rem;
  display: grid;
  grid-template-columns: repeat(auto-fit, minmax(min(20rem, 100%), 1fr));
  align-items: center;
  align-content: center;
  gap: 2.5rem 4rem;
  max-width: 62rem;
  min-height: 100dvh;
  margin-inline: auto;
  padding: 2rem 1.25rem;
}

h1 { font-size: clamp(2rem, 5vw, 2.75rem) }
.lead { font-size: 1.15rem; color: var(--muted-foreground) }
ol { display: grid; gap: 0.5rem; padding-inline-start: 1.25rem }
li::marker { color: var(--primary-text); font-weight: 600 }
