h2, p { margin: 0 }
h2 { font-size: 1.15rem }

.step { display: grid; flex: 1; gap: .9rem; align-content: start; overflow-wrap: anywhere }
.still-awaited { display: grid; gap: .5rem }
.still-awaited > div { display: flex; gap: .75rem; align-items: start }
.still-awaited small { display: block }
.up-next ul { margin: .25rem 0 0; padding-inline-start: 1.2rem; font: 600 1.1em var(--font-heading) }
