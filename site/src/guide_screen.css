.synopsis { max-width: 46rem; font-size: 1.08rem; white-space: pre-line; overflow-wrap: anywhere }
.note, section > :global(.to-get-ready) { max-width: none; padding: .75rem 1rem; border-radius: var(--radius); background: var(--selected); white-space: pre-line; overflow-wrap: anywhere }
.section-title { font: 600 1.5rem var(--font-heading) }
details > :global(.effects + .effects) { margin-top: 1rem }
hgroup p { overflow-wrap: anywhere }
