.toolbar {
  display: flex;
  flex-wrap: wrap;
  justify-content: space-between;
  gap: 0.5rem 1rem;
  padding: 0.7rem var(--gutter);
}

.row { --gap: 0.4rem }
.start { min-width: 8rem }
select { width: auto }
