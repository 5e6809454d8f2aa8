.moment { display: inline-flex; gap: .5rem; align-items: center; vertical-align: middle; color: var(--muted-foreground) }
.moment :global(svg) { margin-inline: .5em }
.actions { display: flex; gap: .25rem; justify-content: end }
.actions button { margin-inline: 0 }

/* The columns close up on a small screen. If they still don't fit, they scroll under the buttons. A phone has cards instead. */
@media screen and (48rem < width < 68rem) {
  .cue-sheet :global(:is(th, td):not(:first-child)) { padding-inline: .5rem }
}

@media screen and (48rem < width) {
  .cue-sheet :global(td:has(.actions)) { position: sticky; inset-inline-end: 0; background: var(--row-background, var(--background)) }
}
