.bid {
  display: grid;
  grid-template: "tags price" "outlook outlook" / 1fr auto;
  align-items: center;
  gap: 0 0.3rem;
  width: 100%;
  padding: 0.35rem 0.5rem;
  border-radius: 6px;
  text-align: end;
  white-space: nowrap;
  transition: background-color 150ms, color 150ms;
}

.bid:where(:not([aria-disabled=true])):hover { background: color-mix(in srgb, var(--firm) 12%, transparent) }
.bid[aria-pressed=true] { background: var(--firm); color: var(--sheet); --tag-ink: var(--sheet); --tag-paper: var(--firm) }
.bid[aria-pressed=true] .price { font-weight: 650 }
.bid[aria-pressed=true] .outlook { color: inherit }

.bid[aria-disabled=true] { cursor: not-allowed; opacity: 1 }

.bid.disqualified {
  background: repeating-linear-gradient(-45deg, transparent 0 5px, color-mix(in srgb, var(--bad) 9%, transparent) 5px 7px);
  color: var(--muted-foreground);
}

.bid.disqualified .price { text-decoration: line-through }
.bid.disqualified .outlook { color: var(--bad) }

.price { grid-area: price }
.outlook { grid-area: outlook; display: flex; justify-content: end; align-items: center; gap: 0.2rem; color: var(--muted-foreground); font-size: 0.75rem }
.blocked { color: var(--caution) }
.no-bid { display: block; padding-inline: 0.5rem; color: var(--muted-foreground); font-size: 0.75rem; text-align: end }
.tags { grid-area: tags; display: flex; flex-wrap: wrap; gap: 2px }
.over { margin-inline-end: 0.3rem; color: var(--bad) }
.holder { grid-column: 1 / -1; overflow: hidden; color: var(--caution); font-size: 0.72rem; line-height: 1.25; text-overflow: ellipsis }

.lot { display: grid; grid-template-columns: minmax(0, 1fr) auto; align-items: center; margin-inline-end: -0.6rem }
.lock { display: grid; place-content: center; width: 2rem; height: 2rem; padding: 0; border-radius: 6px; color: var(--muted-foreground) }
.lock:hover { background: color-mix(in srgb, var(--foreground) 10%, transparent) }
.locked .lock { background: var(--foreground); color: var(--sheet) }
.locked .holder { color: var(--foreground); font-weight: 650 }
