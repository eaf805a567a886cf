@import "stet/look";

@palette { color: #1f4d45; gray: warm }

:root {
  --radius: 8px;
  --font-heading: "Iowan Old Style", Charter, Georgia, "Liberation Serif", serif;
  --paper: light-dark(#f6f3ec, #161513);
  --sheet: light-dark(#fff, #201f1c);
  --deep: light-dark(#173b35, #1c3d37);
  --good: light-dark(#116b3a, #6fd49a);
  --bad: light-dark(#b3261e, #ff9a90);
  --caution: light-dark(#8a5200, #efbb62);
}

html, body { background: var(--paper); font-variant-numeric: lining-nums tabular-nums }

h2, h3 { font-family: var(--font-heading) }
[role=tabpanel] { margin-top: 1rem }

/* The look's gray buttons would be lost on the paper. */
button:not(.plain, .ghost, .link, .primary, .danger, [role], .chip *, .toast *) {
  border: 1px solid color-mix(in srgb, var(--foreground) 18%, transparent);
  &:not(:hover) { background: var(--sheet) }
}

/* Each firm has a color, which follows it through every screen. */
.firm-0 { --firm: light-dark(#23639b, #86bbea) }
.firm-1 { --firm: light-dark(#a04a1f, #f0a57e) }
.firm-2 { --firm: light-dark(#1b7268, #6fd0c2) }
.firm-3 { --firm: light-dark(#74479c, #c6a4e6) }
.firm-4 { --firm: light-dark(#7d6608, #dcc463) }
.firm-5 { --firm: light-dark(#a33668, #ee9cc1) }
.firm-6 { --firm: light-dark(#4c7020, #a9d077) }
.firm-7 { --firm: light-dark(#505d70, #b0bccd) }

.page { display: grid; grid-template-columns: minmax(0, 1fr); gap: 1rem; max-width: 92rem; margin-inline: auto; padding: 1.25rem clamp(0.75rem, 3vw, 2rem) 4rem }

.masthead { display: flex; flex-wrap: wrap; align-items: end; justify-content: space-between; gap: 0.5rem 1rem }
.masthead hgroup { min-width: 0 }
.masthead h1 { font-size: clamp(1.5rem, 4vw, 2rem); line-height: 1.15; overflow-wrap: anywhere }

.masthead hgroup p, .scoreboard h2 {
  font: 600 0.72rem var(--font-sans);
  letter-spacing: 0.08em;
  text-transform: uppercase;
}

.panel, .matrix { border: 1px solid var(--border); border-radius: var(--radius); background: var(--sheet) }
.panel { display: grid; align-content: start; gap: 0.6rem; padding: 0.9rem 1.1rem; overflow-wrap: anywhere }
.panel :is(p, h2, h3):not(dialog *), .hint { margin: 0 }

.matrix { max-height: 85vh; margin: 0; padding: 0; --row-background: var(--sheet) }
/* This is the width of the pinned column, which would otherwise cover the focus. */
.matrix { scroll-padding-inline-start: 144px }
.matrix td { padding: 3px }
.matrix th { text-align: end; white-space: normal; padding-inline: 0.7rem }
.matrix :is(td, th):first-child { text-align: start; padding-inline: 0.85rem }

.saves { color: var(--good); font-weight: 600 }
.hint { color: var(--muted-foreground); font-size: 0.82rem }

@media print {
  html, body { background: none; color-scheme: light }
  .no-print { display: none !important }
  .page { display: block }
  .page > main { padding-top: 1rem }
}
