.firm-name { color: var(--firm); font-weight: 650 }
.struck { text-decoration: line-through }
.lot-name { display: grid; min-width: 5.5rem; max-width: 14rem; line-height: 1.25; white-space: normal; overflow-wrap: anywhere }
.lot-name b { font-weight: 600 }
.lot-name small { color: var(--muted-foreground); font-size: 0.72rem }

.tag {
  --ink: var(--tag-ink, var(--firm));
  display: inline-grid;
  place-content: center;
  min-width: 1.05rem;
  height: 1.05rem;
  border: 1px solid var(--ink);
  border-radius: 1rem;
  color: var(--ink);
  font-size: 0.65rem;
  font-weight: 700;
}

.tag.applied { background: var(--ink); color: var(--tag-paper, var(--sheet)) }
