.headline { display: flex; flex-wrap: wrap; justify-content: space-between; gap: 0 0.75rem }

.news {
  --tone: var(--bad);
  display: grid;
  grid-template-columns: auto 1fr;
  align-items: center;
  gap: 0 0.5rem;
  padding: 0.45rem 0.6rem;
  border-radius: 6px;
  background: color-mix(in srgb, var(--tone) 9%, transparent);
  color: var(--tone);
}

.news.gain { --tone: var(--good) }
.news span { grid-column: 2; color: var(--foreground); font-size: 0.8rem }
