@import "stet/look";

@palette { color: #e2b25a; gray: warm }

:root {
  --font-heading: "Iowan Old Style", "Palatino Linotype", Palatino, Georgia, "Liberation Serif", serif;
  --gutter: clamp(0.75rem, 2vw, 1.5rem);
}

body { background: #16120e }

main {
  display: grid;
  grid-template: auto minmax(min(22rem, 72dvh), 1fr) auto auto auto auto / minmax(0, 1fr);
  min-height: 100dvh;
}

main > header {
  display: flex;
  flex-wrap: wrap;
  align-items: center;
  gap: 0.3rem 0.5rem;
  padding: 0.6rem var(--gutter);
}

h1 { margin: 0 auto 0 0; color: #f3e2c0; font-size: 1.55rem; font-weight: 500 }

.experiments { display: flex; flex-wrap: wrap; gap: 0.15rem; padding: 3px }
.experiments button { flex: none }
.experiments [aria-pressed="true"] { background: #e2b25a26; color: #f5cf86 }

.room {
  display: flex;
  flex-direction: column;
  background: radial-gradient(70% 110% at 50% 25%, #2c423d, #182625 65%, #101a1a);
}

.hint {
  max-width: 62rem;
  margin: 0 auto;
  padding: 0.9rem var(--gutter) 0;
  color: #e6dcc6;
  font: italic 1.15rem/1.35 var(--font-heading);
  text-align: center;
  text-wrap: balance;
}

#stage {
  flex: 1 1 0;
  width: 100%;
  min-height: 0;
  scroll-margin-top: 8rem;
  touch-action: none;
  user-select: none;
  -webkit-user-select: none;
}

/* The browser's own menu would keep the page from hearing a key come up. This one is in the page. */
.key-held select { appearance: base-select; align-items: center; min-width: 6.55rem }
.key-held ::picker(select) { appearance: base-select }
.key-held ::picker-icon { display: none }

.panels {
  display: grid;
  grid-template-columns: 22rem minmax(0, 1fr) 25rem;
  gap: 0.75rem;
  padding: 0 var(--gutter) 1rem;
}

.panel {
  display: flex;
  flex-direction: column;
  gap: 0.4rem;
  min-height: 12.5rem;
  padding: 0.6rem 0.9rem 0.8rem;
  border: 1px solid #ffffff12;
  border-radius: 0.7rem;
  outline: none;
  background: #1e1a15;
}

.panel > header { display: flex; align-items: center; gap: 0.25rem; min-height: 1.8rem }
.panel h2 { margin: 0 auto 0 0; color: #f3e2c0; font-size: 1.15rem; font-weight: 500 }

/* Its height doesn't go by its rows, so the picture keeps its size as they come. */
.notebook { height: 17rem; margin: 0 var(--gutter) 1rem }

/* The trial and the notebook stand beside the picture. */
@media (width >= 68rem) {
  main { grid-template: auto auto minmax(min(24.5rem, 49dvh), 1fr) auto auto / minmax(0, 1fr) 31rem }
  main > :is(header, .toolbar, .panels) { grid-column: 1 / -1 }
  .room { grid-area: 2 / 1 / 4 }
  main > section.trial { grid-area: 2 / 2; padding: 0 var(--gutter) 0.4rem 0.75rem }
  .notebook { grid-area: 3 / 2; height: auto; margin: 0 var(--gutter) 0 0.75rem; contain: size }
}

@media (width < 68rem) {
  .experiments { order: 1; width: 100% }
  .panels { grid-template-columns: minmax(0, 1fr) minmax(23rem, 1fr) }
  .panel[aria-label="Ticks"] { grid-column: 1 / -1; order: 1 }
}

@media (width < 42rem) {
  main { grid-template-rows: auto auto auto auto auto 1fr }

  /* Adding a piece can shorten the hint, which mustn't move the button that's being tapped. */
  .hint { box-sizing: content-box; min-height: 3lh; font-size: 1rem }
  #stage { flex: none; height: 44vw }
  .notebook { height: auto }
  .panels { grid-template-columns: minmax(0, 1fr); align-content: start }
}
