.waiting { margin: auto; max-width: 18rem; color: var(--muted-foreground); text-align: center }
.results { min-height: 0; font-size: 0.8125rem }

/* Twelve tempos need most of the width, so a row takes two lines, and its cells name themselves. */
.results :global(:is(table, tbody)) { display: block; min-width: 0 }
.results :global(thead) { position: absolute; width: 1px; height: 1px; overflow: hidden; clip-path: inset(50%); display: block }

.results :global(tbody tr) {
  display: grid;
  grid-template-columns: minmax(0, 1fr) 2.6rem 4.8rem;
  align-items: center;
  height: auto;
  row-gap: 0.1rem;
  padding: 0.4rem 0 0.25rem;
  border-top: 1px solid #ffffff1c;
  background: none;
}

.results :global(td) { width: auto; max-width: none; height: auto; padding: 0 2px; border: 0; background: none; font-size: inherit }
.results :global(td:is(:first-child, :last-child)) { grid-column: span 2 }

/* A board is a box round what stands on it, with a plank along its foot. */
.riders { display: flex; flex-wrap: wrap; align-items: flex-end; gap: 1px 5px; line-height: 1.3 }

.board {
  display: flex;
  align-items: flex-end;
  gap: 3px;
  min-width: 1.5rem;
  min-height: 0.9rem;
  padding: 0 3px;
  border: 1px solid #c4935a55;
  border-bottom: 3px solid #c4935a;
  border-radius: 3px;
}

mark { padding: 0 2px; border-radius: 3px; background: #f5cf86; color: #16120e }
.lock { position: relative; display: flex; align-items: center; height: 1.3em; color: #ff8b7d }
mark .lock { color: inherit }
.lock :global(svg) { width: 0.85rem; height: 0.85rem }
.result :global(b) { font-weight: inherit }
.result :global(small) { color: var(--muted-foreground); font-size: inherit }
.bar { height: 5px; border-radius: 2px; background: #35d0ba }
.actions { display: flex; align-items: center; justify-content: end }
.actions button { height: 1.8rem; min-height: 0; padding: 0 0.4rem; font-size: inherit }
