.rating { display: inline-flex; gap: .5rem; align-items: center; vertical-align: middle; white-space: nowrap }

.kind-icon {
  display: inline-grid;
  flex: none;
  place-items: center;
  width: 2em;
  height: 2em;
  border-radius: 50%;
  color: var(--kind-ink);
  background: var(--kind-tint);
}

.meter { display: inline-flex; gap: 2px; align-items: end; height: .85em }
.meter i { width: 4px; height: 40%; border-radius: 1px; background: var(--accent) }
.meter i:nth-child(2) { height: 60% }
.meter i:nth-child(3) { height: 80% }
.meter i:nth-child(4) { height: 100% }
.meter .lit { background: currentColor; print-color-adjust: exact }
