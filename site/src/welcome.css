.welcome {
  display: grid;
  grid-template-columns: repeat(auto-fit, minmax(min(22rem, 100%), 1fr));
  gap: 2.5rem 4rem;
  place-content: center;
  align-items: center;
  max-width: 62rem;
  min-height: 100dvh;
  margin-inline: auto;
  padding: 2rem 1.25rem;
}

h1 { font-size: clamp(2.1rem, 5vw, 3.2rem); line-height: 1.1 }
.wordmark { display: flex; gap: .5rem; align-items: center; font-weight: 650; color: var(--primary-text) }
.lead { font-size: 1.15rem; color: var(--muted-foreground) }

.example { display: grid; gap: .25rem; margin: .5rem 0 0; border-inline-start: 4px solid var(--primary) }
.example strong { font: 600 1.25rem var(--font-heading) }
.example small { color: var(--muted-foreground) }
