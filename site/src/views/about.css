.about { width: 61rem }
h2 { color: #f3e2c0; font-size: 1.45rem; font-weight: 500 }
p { color: var(--foreground) }
.keys { display: grid; grid-template-columns: 1fr 1fr; column-gap: 2rem }

/* This has the focus at first, and would otherwise scroll the beginning out of sight. */
button { position: sticky; bottom: 0 }
