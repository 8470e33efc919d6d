.notices { display: grid; gap: .75rem; max-width: 46rem; margin: 0; padding: 0; list-style: none }
.notice { display: grid; grid-template-columns: auto 1fr; gap: .9rem; margin: 0 }
.notice:not(.unread) { background: none }
.notice > :global(svg) { width: 1.35rem; height: 1.35rem; color: var(--muted-foreground) }
.urgent > :global(svg), .urgent h2 { color: var(--alarm) }
.urgent.unread { border-color: var(--alarm) }
h2 { margin: 0; font-size: 1.1rem }
p { margin: .2rem 0 }
