.timeline {
  display: grid;
  grid-template-columns: auto minmax(0, 1fr);
  gap: .4rem 1.25rem;
  align-items: center;
  padding-inline-end: 1.75rem;
  font-size: .88rem;
  break-inside: avoid;
  print-color-adjust: exact;
}

.lane-name { display: flex; gap: .5rem; align-items: center; color: var(--muted-foreground) }
.lane-name i { display: grid; place-items: center; width: 2em }

.lane, .marks, .axis { position: relative; height: 1.4rem }
.lane { border-radius: .35rem; background: var(--muted) }
.calm-lane { height: 2.4rem; --kind-mark: color-mix(in oklab, var(--success-mark) 55%, var(--card)) }

/* Even a one-second bang has to be seen. */
.bar { position: absolute; inset-block: 0; min-width: 4px; border-radius: .3rem; background: var(--kind-mark) }

.marks { height: 1.7em }
.marks a, .axis span { position: absolute; translate: -50% }
.marks a { box-shadow: 0 0 0 2px var(--card) }
.axis span { color: var(--muted-foreground) }

.calm-list { display: flex; flex-wrap: wrap; gap: .5rem; margin: .5rem 0 1rem; padding: 0; list-style: none }
.calm-list li { display: grid; margin: 0; padding: .4rem .8rem; border-radius: .5rem; background: var(--success-soft); font-size: .92rem }
.calm-list span { color: var(--success) }

/* On a phone each lane's name is above it, and the numbers take two rows so that neighbors don't overlap. */
@media screen and (max-width: 40rem) {
  .timeline { grid-template-columns: minmax(0, 1fr); gap: .2rem; padding: .6rem 1.25rem .9rem; font-size: .78rem }
  .lane-name { margin-top: .3rem }
  .marks { height: 3.3em }
  .marks a:nth-child(even) { bottom: 0 }
}
