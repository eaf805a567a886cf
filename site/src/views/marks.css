.firm-name { color: var(--firm); font-weight: 650 }
.struck { text-decoration: line-through }
.lot-name { display: grid; min-width: 5.5rem; max-width: 14rem; line-height: 1.25; white-space: normal }
.lot-name b { font-weight: 600 }
.lot-name small { color: var(--muted-foreground) }
