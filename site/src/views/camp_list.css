.both { display: grid; grid-template-columns: minmax(0, 7.4rem) minmax(14.5rem, 1fr); gap: 1rem }
figure { margin: 0; text-wrap: balance }
svg { display: block }
figcaption { margin-top: 0.2rem; color: var(--muted-foreground); font-size: 0.72rem; text-align: center }
.rim { fill: #00000030; stroke: #ffffff1c }

/* The height is fixed, so that the table above doesn't move as camps come and go. There's room for
   six lines, and a row only wraps if it has so many numbers that there are fewer rows. */
ul { height: 8.7rem; margin: 0; padding: 0; overflow-y: auto; list-style: none }

li {
  display: flex;
  flex-wrap: wrap;
  align-items: baseline;
  column-gap: 0.5rem;
  margin: 0;
  padding-left: 0.55rem;
  border-left: 4px solid #ffffff2e;
  font-size: 0.875rem;
  line-height: 1.3;
}

li + li { margin-top: 0.25rem }
small { color: var(--muted-foreground); font-size: 0.8125rem }
.explanation { padding: 0; border: 0; color: var(--muted-foreground); font-size: 0.82rem }

/* On a phone more rows wrap, and the list can grow without moving the table. */
@media (width < 42rem) {
  .both { grid-template-columns: 7.4rem 1fr }
  ul { height: auto }
}
