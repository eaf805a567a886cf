.notes-screen { display: grid; gap: 0.75rem; max-width: 52rem; margin-inline: auto }
.progress { flex: 1 1 18rem; font-weight: 600 }
.report { padding: clamp(1rem, 5vw, 3rem) }
h2 { font-size: 1.6rem }
h3 { font-size: 1.15rem }
.report :is(p, li) { font: 1.05rem/1.5 var(--font-heading); font-variant-numeric: lining-nums }
ul { display: grid; gap: 0.25rem; margin: 0; padding-inline-start: 1.2rem }
/* Room is kept for a figure, so that the page seldom shifts when it arrives. */
.figure { display: block; min-height: 2lh; font-size: 0.92rem }
.whole { display: grid; gap: 0.6rem }
.note { display: grid; gap: 0.4rem; margin-top: 0.6rem; padding-top: 1rem; border-top: 1px solid var(--border); break-inside: avoid }
header { display: flex; align-items: center; justify-content: space-between; gap: 1rem }
.badge { flex: none }
.link { justify-self: start; font-size: 0.8rem }
textarea { width: 100%; max-width: none }
.confirm small { flex: 1 1 12rem; color: var(--caution) }
.printed-remark { display: none; white-space: pre-wrap }

@media (width < 36rem) {
  .figure { min-height: 4lh }
}

@media print {
  .figure { min-height: 0 }
  .notes-screen { max-width: none }
  .report { padding: 0; border: 0 }
  .printed-remark { display: block }

  /* Chromium can print a grid's rows over each other where a sheet ends, so paper has no grids. */
  .notes-screen, .report, .whole, .note, ul { display: block }
  .whole > * + * { padding-top: 0.6rem }
  .note { margin-top: 1.2rem }
  .note > * + * { padding-top: 0.4rem }
  li + li { margin-top: 0.25rem }
}
