.bid {
  display: grid;
  grid-template: "tags price" "outlook outlook" / 1fr auto;
  align-items: center;
  gap: 0 0.3rem;
  width: 100%;
  padding: 0.35rem 0.5rem;
  border-radius: 6px;
  text-align: end;
  white-space: nowrap;
  transition: background-color 150ms, color 150ms;
}

.bid:hover { background: color-mix(in srgb, var(--firm) 12%, transparent) }
.bid[aria-pressed=true] { background: var(--firm); color: var(--sheet); --tag-ink: var(--sheet); --tag-paper: var(--firm) }
.bid[aria-pressed=true] .price { font-weight: 650 }
.bid[aria-pressed=true] .outlook { color: inherit }

.bid[aria-disabled=true] {
  background: repeating-linear-gradient(-45deg, transparent 0 5px, color-mix(in srgb, var(--bad) 9%, transparent) 5px 7px);
  color: var(--muted-foreground);
  cursor: not-allowed;
  opacity: 1;
}

.bid[aria-disabled=true] .price { text-decoration: line-through }
.bid[aria-disabled=true] .outlook { color: var(--bad) }

.price { grid-area: price }
.outlook { grid-area: outlook; display: flex; justify-content: end; align-items: center; gap: 0.2rem; color: var(--muted-foreground); font-size: 0.75rem }
.blocked { color: var(--caution) }
.no-bid { display: block; padding-inline: 0.5rem; color: var(--muted-foreground); font-size: 0.75rem; text-align: end }
.tags { grid-area: tags; display: flex; flex-wrap: wrap; gap: 2px }
.over { margin-inline-end: 0.3rem; color: var(--bad) }
.holder { display: block; overflow: hidden; color: var(--caution); font-size: 0.72rem; line-height: 1.25; text-overflow: ellipsis }
