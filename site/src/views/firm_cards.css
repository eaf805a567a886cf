.firms { display: grid; grid-template-columns: repeat(auto-fill, minmax(16rem, 1fr)); gap: 0.75rem }
header { display: flex; flex-wrap: wrap; align-items: baseline; justify-content: space-between; gap: 0 0.5rem }
h3 { font: 1rem var(--font-sans) }
.held { flex-basis: 100% }

.gauge { display: grid; grid-template-columns: 1fr auto; gap: 2px; font-size: 0.78rem }
.limit { color: var(--muted-foreground) }
.limit::first-letter { text-transform: uppercase }
.track { grid-column: 1 / 3; height: 5px; border-radius: 3px; background: color-mix(in srgb, var(--firm) 14%, transparent) }
.fill { height: 100%; border-radius: inherit; background: var(--firm); transition: width 250ms }
.over { --firm: var(--bad); color: var(--bad); font-weight: 650 }

.bundle {
  display: grid;
  grid-template-columns: auto 1fr;
  gap: 0 0.5rem;
  padding-top: 0.4rem;
  font-size: 0.8rem;
  line-height: 1.35;
}

.standing { grid-column: 2 }
