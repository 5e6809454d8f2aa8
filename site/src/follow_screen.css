.follow {
  display: flex;
  flex-direction: column;
  gap: 1rem;
  min-height: 100dvh;
  padding: 1rem max(1rem, 50% - 20rem) 0;
  background: #000;
  color: var(--foreground);
  font-size: 1.1rem;
}

header { display: flex; gap: 1rem; align-items: center; justify-content: space-between }
h1, p { margin: 0 }
h1 { font-size: 1.15rem; color: var(--muted-foreground) }
.guide-title { font-weight: 600; color: var(--foreground); overflow-wrap: anywhere }

.what-changed { display: grid; gap: .4rem; padding-inline-start: .75rem; border-inline-start: 3px solid var(--warning-mark); overflow-wrap: anywhere }
.what-changed:empty { display: none }

/* These are big enough to find by feel, and stay dim so that they don't disturb the next seat. */
footer { position: sticky; bottom: 0; display: grid; grid-template-columns: 1fr 2fr; gap: .75rem; padding-block: 1rem; background: #000 }
footer > button { min-height: 3.75rem; font-size: 1.1rem }
footer > :global(.seat-notices) { grid-column: 1 / -1; font-size: .9rem; color: var(--muted-foreground) }
