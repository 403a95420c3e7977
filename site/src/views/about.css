.about { width: 40rem }
h2 { color: #f3e2c0; font-size: 1.45rem; font-weight: 500 }
p { color: var(--foreground) }
