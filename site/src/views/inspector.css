.guide { display: grid; gap: 0.45rem; margin: 0; padding: 0; color: var(--muted-foreground) }
.guide li { display: flex; align-items: center; gap: 0.6rem }
.guide b { color: var(--foreground); font-weight: 600 }
.guide :global(svg) { flex: none; color: #e2b25a }
.report { margin: 0; color: var(--muted-foreground) }
.row { --gap: 0.4rem; margin-top: auto }
select { flex: 1; width: auto }
