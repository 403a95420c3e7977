.trial { display: flex; flex-wrap: wrap; align-items: center; gap: 0.4rem 1rem; padding: 0 var(--gutter) 0.7rem }
.row { --gap: 0.4rem }
label { display: flex; align-items: center; gap: 0.5rem }
input { width: 4.2rem }

/* It keeps its size whatever it says, so that nothing moves as a trial ends. */
.clock { flex: 1 0 100%; height: 2rem; line-height: 2rem; white-space: nowrap }
b { color: #f5cf86; font-size: 1.3rem; font-weight: 500; font-variant-numeric: tabular-nums }
small { color: var(--muted-foreground); font-size: 0.8125rem }
