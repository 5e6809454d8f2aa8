.moment { display: inline-flex; gap: .5rem; align-items: center; vertical-align: middle; color: var(--muted-foreground) }
.moment :global(svg) { margin-inline: .5em }
.actions { display: flex; gap: .25rem; justify-content: end }
.actions button { margin-inline: 0 }
