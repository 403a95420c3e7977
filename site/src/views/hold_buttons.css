.narrow-only { width: 100% }

/* The row keeps its height with no boards, so that adding one doesn't move the buttons below. */
.holds { display: grid; grid-template: 2.25rem / repeat(5, minmax(0, 1fr)); gap: 0.3rem }
.hold-button { gap: 0.3rem; min-height: 0; padding: 0; font-size: min(0.875rem, 3.7vw) }
.on { background: #e6dcc6; color: #16120e }
