.synopsis { display: -webkit-box; overflow: hidden; overflow-wrap: anywhere; -webkit-box-orient: vertical; -webkit-line-clamp: 3 }

.outlooks { position: relative; display: grid; gap: .35rem; margin-top: auto }
.outlooks a { padding: .5rem .75rem; border-radius: .5rem; background: var(--selected); color: inherit; text-decoration: none }
.outlooks a:hover { color: var(--primary-text) }
