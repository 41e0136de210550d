.badge { background: var(--sky); color: var(--on-sky) }
.window { display: inline-flex; gap: 0.75rem; align-items: center; font-variant-numeric: tabular-nums }
.bar { gap: 2px; width: 10rem; height: 0.6rem }
@media (width >= 48rem) { .bar { display: flex } }
.bar i { flex: 1; border-radius: 2px; background: var(--accent) }
.bar .open { background: var(--chart-1) }
.odds { font-weight: 400; font-variant-numeric: tabular-nums; white-space: nowrap; opacity: 0.8 }
