.out-of-date {
  display: grid;
  grid-template-columns: auto 1fr;
  gap: .75rem;
  padding: 1rem 1.25rem;
  border: 2px solid var(--warning-mark);
  border-radius: var(--radius);
  background: var(--warning-soft);
}

.out-of-date > :global(svg) { width: 1.5rem; height: 1.5rem; color: var(--warning) }
.pinned { position: sticky; top: 0; z-index: 1; align-items: center; padding: .5rem .75rem }
.out-of-date > div { display: grid; gap: .4rem }
h2, p { margin: 0 }
h2 { font-size: 1.15rem }
ul { display: flex; flex-wrap: wrap; gap: .4rem; margin: 0; padding: 0; list-style: none }
li { margin: 0; padding: .1rem .6rem; border: 1px solid var(--warning-mark); border-radius: 1rem; font-size: .88rem }
