.child-form { max-width: 44rem; gap: 1.5rem }

.limit { display: grid; gap: .4rem; margin: 0; padding: 0; border: 0 }
.limit legend { display: flex; gap: .5rem; align-items: center; margin-bottom: .5rem; font-weight: 600 }
.limit p { font-size: .92rem }

/* The radio buttons are drawn as one bar, which fills up to the level that's chosen. */
.levels { display: grid; grid-template-columns: repeat(5, 1fr); gap: 3px }

.levels label {
  position: relative;
  display: flex;
  align-items: center;
  justify-content: center;
  width: auto;
  padding: .65rem .35rem;
  border-radius: .4rem;
  background: var(--secondary);
  font-size: clamp(.8rem, 3.2vw, .95rem);
  text-align: center;
  cursor: pointer;
}

.levels input { position: absolute; inset: 0; width: 100%; height: 100%; margin: 0; opacity: 0; cursor: inherit }
.levels .is-fine { background: color-mix(in oklab, var(--primary) 22%, var(--background)) }
.levels label:has(:checked) { background: var(--primary); color: var(--primary-foreground); font-weight: 600 }
.levels label:has(:focus-visible) { outline: 2px solid var(--ring); outline-offset: 2px }

@media (forced-colors: active) {
  .levels label:has(:checked) { outline: 2px solid }
}
