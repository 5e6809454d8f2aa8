dl { display: grid; gap: .4rem; margin: .25rem 0; font-size: .92rem }
dl > div { display: flex; gap: 1rem; align-items: center; justify-content: space-between }
dt { display: flex; gap: .5rem; align-items: center; white-space: nowrap; color: inherit }
dd { margin: 0; text-align: end; color: var(--muted-foreground) }
