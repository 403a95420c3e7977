.both { display: grid; grid-template-columns: 7.4rem 1fr; gap: 1rem }
figure { margin: 0 }
svg { display: block }
figcaption { margin-top: 0.2rem; color: var(--muted-foreground); font-size: 0.72rem; text-align: center }
.rim { fill: #00000030; stroke: #ffffff1c }

/* The list scrolls, so that the table above doesn't move as camps come and go. */
ul { height: 8.7rem; margin: 0; padding: 0; overflow-y: auto; list-style: none }
li { margin: 0 0 0.45rem; padding-left: 0.55rem; border-left: 4px solid #ffffff2e; line-height: 1.3 }
small { display: block; color: var(--muted-foreground) }
.explanation { padding: 0; border: 0; color: var(--muted-foreground); font-size: 0.82rem }
