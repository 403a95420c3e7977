.trial { display: flex; flex-wrap: wrap; align-items: center; gap: 0.3rem 0.6rem; padding: 0 var(--gutter) 0.6rem }
.row { --gap: 0.4rem; flex-wrap: nowrap }
label { display: flex; align-items: center; gap: 0.4rem; margin-left: 0.3rem }
input { width: 3.8rem; padding-inline: 0.5rem }
.run { padding-inline: 0.7rem }

/* It keeps its size whatever it says, so that nothing moves as a trial ends. */
.clock { display: flex; flex: 1 0 10.5rem; align-items: center; height: 2.6rem; line-height: 1.15; white-space: nowrap }
.clock :global(b) { color: #f5cf86; font-size: 1.3rem; font-weight: 500; font-variant-numeric: tabular-nums }
.clock :global(b.lucky) { display: block; font-size: 1.1rem; white-space: normal; text-wrap: balance }
.clock :global(small) { display: block; color: var(--muted-foreground); font-size: 0.8125rem }
