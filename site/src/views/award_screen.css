.award-screen { display: flex; flex-direction: column; gap: 1rem }
.table { display: grid; grid-template-columns: minmax(0, 1fr); gap: 0.5rem }
footer { display: flex; align-items: start; justify-content: space-between; gap: 1rem }
footer button { flex: none }

/* Whatever changes height comes after the table, so that no bid moves from under a finger. */
@media (width < 66rem) {
  .scoreboard { display: contents }
  .scoreboard :global(.total) { order: -3 }
  .table { order: -2; isolation: isolate }
  .scoreboard :global(.last-change) { order: -1 }
  .scoreboard :global(.has-news) { position: sticky; bottom: 0.5rem; z-index: 1; max-height: 32vh; overflow-y: auto; box-shadow: 0 0 1.5rem #0003 }
}

@media (width >= 66rem) {
  .award-screen { display: grid; align-items: start; grid-template: auto 1fr / minmax(0, 1fr) 20.5rem }
  .scoreboard { position: sticky; top: 1rem; grid-area: 1 / 2 / 3; display: grid; gap: 0.75rem }
}

.breaches { border-color: var(--bad); background: color-mix(in srgb, var(--bad) 7%, var(--sheet)) }
.breaches h2 { color: var(--bad) }
