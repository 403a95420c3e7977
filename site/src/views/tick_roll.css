.waiting { margin: auto; color: var(--muted-foreground); text-align: center }
.roll { position: relative; flex: 1 }

ol {
  position: absolute;
  inset: 0 0 0 auto;
  display: grid;
  grid-auto-rows: minmax(0, 1fr);
  align-items: center;
  gap: 0;
  margin: 0;
  padding: 0;
  color: var(--muted-foreground);
  font-size: 0.72rem;
  line-height: 1;
  list-style: none;
  text-align: end;
}

li { margin: 0 }

svg {
  position: absolute;
  width: calc(100% - 1.2rem);
  height: 100%;
  mask-image: linear-gradient(to right, transparent, black 15%);
}

path { vector-effect: non-scaling-stroke }
.rule { stroke: #ffffff12 }
.marks { stroke-width: 3 }
.unmatched { stroke-width: 2; opacity: 0.6 }
