.stopwatch { position: sticky; top: 3.75rem; z-index: 1 }
.stopwatch strong { font-size: 2rem; line-height: 1; font-variant-numeric: tabular-nums }

.curtains { justify-content: center }

/* These are pressed in the dark, and in a hurry. */
.mark { min-width: 6rem; min-height: 2.75rem }
