@import "stet/look";

/* The people who read this are easily overwhelmed, so it's roomy and quiet, and nothing flashes. */
@palette { color: #6b4a9b; gray: warm }

:root {
  --radius: .75rem;
  --font-size: 1rem;
  --font-heading: "Iowan Old Style", "Palatino Linotype", Palatino, Charter, Georgia, serif;
}

.shell > main { max-width: 68rem }
.account-links { flex-wrap: nowrap; min-width: 0 }
.account-links a { max-width: min(12rem, 24vw); overflow: hidden; text-overflow: ellipsis; white-space: nowrap }
.shell > main > section { border-top: 1px solid var(--border); padding-top: 1.5rem }
.review { align-items: start }
.short-form { max-width: 28rem }
h1, h2, h3 { overflow-wrap: anywhere }

/* A grid of cards, each of which is one large link. */
.tiles {
  display: grid;
  grid-template-columns: repeat(auto-fill, minmax(min(24rem, 100%), 1fr));
  gap: 1rem;
  padding: 0;
  list-style: none;
}

.tile { position: relative; display: flex; flex-direction: column; gap: .6rem; margin: 0 }
.tile:has(h2 a):hover { border-color: var(--ring) }
.tile > p, .tile h2 { margin: 0 }
.tile h2 { font: 600 1.4rem / 1.25 var(--font-heading) }
.tile h2 a { color: inherit; text-decoration: none }
.tile h2 a::after { content: ""; position: absolute; inset: 0 }

/* Stet's notices have the opposite colors to the page, so in the seat they'd be a white bar. */
.dark ~ #notices { color-scheme: light }

.sign-in { width: 100%; max-width: 24rem; margin-inline: auto }
.signed-out { visibility: hidden }
.sign-in-again { width: 26rem; border: 0; background: none; box-shadow: none }
.sign-in-again[open] { display: grid; gap: 1rem }
.sign-in-again > .row { order: -1 }
.sign-in-again::backdrop { background: var(--background) }
fieldset[name=code] { display: contents }

/* Each kind of effect has one color, wherever it's drawn. */
.kind-bang { --kind-hue: 25 }
.kind-noise { --kind-hue: 345 }
.kind-darkness { --kind-hue: 275 }
.kind-flash { --kind-hue: 85 }
.kind-glare { --kind-hue: 55 }
.kind-smoke { --kind-hue: 225 }

[class*="kind-"] {
  --kind-ink: light-dark(oklch(.48 .12 var(--kind-hue)), oklch(.82 .1 var(--kind-hue)));
  --kind-mark: oklch(.7 .13 var(--kind-hue));
  --kind-tint: light-dark(oklch(.94 .035 var(--kind-hue)), oklch(.32 .05 var(--kind-hue)));
}

.field-row { display: grid; grid-template-columns: repeat(auto-fit, minmax(8rem, 1fr)); gap: 1rem }

/* A warning has the same number in the list and on the timeline. */
.step-number {
  display: grid;
  place-items: center;
  width: 1.7em;
  height: 1.7em;
  border-radius: 50%;
  background: var(--primary);
  color: var(--primary-foreground);
  font-weight: 650;
  text-decoration: none;
  print-color-adjust: exact;
}

@media screen { .paper-only { display: none } }
@media print { .screen-only, .account-links, .pills { display: none !important } }

/* A row of links, of which one is the current screen. */
.pills { display: flex; flex-wrap: wrap; gap: .25rem; width: fit-content; padding: .25rem; border-radius: 1.4rem; background: var(--secondary) }
.pills a { padding: .4rem 1rem; border-radius: 1.2rem; color: var(--muted-foreground); text-decoration: none }
.pills a:hover { color: var(--foreground) }
.pills a[aria-current] { background: var(--card); color: var(--foreground); font-weight: 600; box-shadow: 0 1px 2px #0002 }
