.costs { display: grid; grid-template-columns: minmax(0, 1fr); gap: 0.4rem; margin-top: 0.6rem; padding-top: 1rem; border-top: 1px solid var(--border); --row-background: var(--sheet) }
h3 { font-size: 1.15rem; break-after: avoid }
.costs :global(th) { background: var(--sheet) }
.costs :global(tbody tr:last-child), .costs :global(tbody tr:last-child td) { border-bottom: 0; font-weight: 650 }

@media print {
  .costs { display: block; margin-top: 1.2rem }
  h3 { padding-bottom: 0.4rem }

  /* Paper can't scroll, so the names give way to the amounts. */
  .costs :global(td.wrap) { min-width: 4rem }
}
