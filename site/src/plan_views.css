.announcements { display: grid; gap: .5rem; break-inside: avoid }
.announcements h3 { display: flex; gap: .5rem; align-items: center; font-size: 1.1rem }
.announcements > .effects { margin-top: .5rem }

.warnings, .effects { display: grid; gap: 1rem; margin: 0; padding: 0; list-style: none }

.warnings { margin-block: 1rem }

.warnings > li {
  display: grid;
  grid-template-columns: auto minmax(0, 1fr);
  gap: .6rem;
  margin: 0;
  scroll-margin-top: 5rem;
  break-inside: avoid;
}

.warnings .step-number { margin-top: 1.1rem }
.warnings > li:target .card { outline: 2px solid var(--ring) }

.warning-card { display: grid; grid-template-columns: repeat(auto-fit, minmax(min(18rem, 100%), 1fr)); gap: 1rem 2rem }

.landmark { display: grid; gap: .2rem; align-content: start }
.landmark small { display: flex; gap: .4rem; align-items: center; font-weight: 600; color: var(--primary-text) }
.landmark h3 { font: 600 1.3em / 1.25 var(--font-heading) }
.landmark > *, .announcements > * { margin: 0 }
.landmark p { font-size: .88em }

.effects { align-content: start }
.effects li { display: flex; gap: .75rem; align-items: start; margin: 0; overflow-wrap: anywhere }
.effects p { margin: 0 }
.about { display: flex; flex-wrap: wrap; gap: 0 .9rem; font-size: .88em; color: var(--muted-foreground) }
.overrun { margin: 0; font-weight: 600; color: var(--warning) }
.names { margin: 0; font-weight: 600; color: var(--primary-text) }
.to-get-ready > span { display: block }
