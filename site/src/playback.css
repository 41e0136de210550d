.controls { display: grid; grid-template-columns: 9.5rem 1fr auto; gap: 1rem; align-items: center }
input { width: 100%; min-width: 0 }
output { font-size: 1.25rem; font-weight: 600; font-variant-numeric: tabular-nums }
.columns { --gap: 2.5rem; margin-top: 1rem }
.stats { grid-template-columns: repeat(auto-fit, minmax(9rem, 1fr)) }

/* Luck is blank until the night's end, and keeps its place meanwhile. */
.verdict dt + dd { min-height: 1lh }
