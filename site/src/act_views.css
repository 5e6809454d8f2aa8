.act { display: grid; grid-template-columns: minmax(0, 1fr); gap: 1rem }
.act > :global(*) { margin-block: 0 }
.act-title { font: 600 1.35rem var(--font-heading); break-after: avoid }

.interval {
  display: flex;
  gap: .6rem;
  align-items: center;
  justify-content: center;
  max-width: none;
  margin-block: 1.5rem;
  padding: .75rem 1rem;
  border: 2px dashed var(--border);
  border-radius: var(--radius);
}
