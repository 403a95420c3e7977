.trial { display: flex; flex-wrap: wrap; align-items: center; gap: 0.4rem 1rem; padding: 0 var(--gutter) 0.7rem }
.row { --gap: 0.4rem }
label { display: flex; align-items: center; gap: 0.5rem }
input { width: 4.2rem }
