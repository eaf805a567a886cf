.terms-screen { align-items: start; gap: 1rem; --column-width: 24rem }
header { display: flex; flex-wrap: wrap; align-items: center; justify-content: space-between; gap: 0.5rem }
h2 { font-size: 1.25rem }
.line { display: flex; align-items: center; gap: 0.75rem; padding-top: 0.6rem; border-top: 1px solid var(--border) }
.line > div { flex: 1 }
