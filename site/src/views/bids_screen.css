.bids-screen { display: grid; grid-template-columns: minmax(0, 1fr); gap: 0.75rem }
.hint { margin-inline-end: auto }

.heading { display: inline-flex; align-items: center; gap: 0.5rem; padding-block: 0.3rem; text-align: inherit }
.heading small { display: block; color: var(--muted-foreground); font-weight: 400 }
.heading :global(svg) { flex: none; color: var(--muted-foreground) }
.heading:hover :global(svg) { color: var(--foreground) }

.price-field { display: flex; align-items: center; justify-content: end; gap: 2px }
input { width: 100%; min-width: 0; max-width: 11rem; text-align: end }
.price-field button { flex: none; color: var(--muted-foreground) }
.price-field button:disabled { visibility: hidden }
.disqualified input { color: var(--bad); text-decoration: line-through }
.price-field.disqualified button { background: color-mix(in srgb, var(--bad) 12%, transparent); color: var(--bad) }
