.dock { row-gap: 0.5rem }
.dock small { display: block }
.rehearsed { font-size: 1.15rem }

/* The figures keep to one line, so that they leave room for the list. A long name is cut short. */
.prospects { display: grid; grid-auto-flow: column; grid-auto-columns: minmax(0, 1fr); gap: 0.5rem; width: 100%; margin: 0 }
.prospects > div { display: flex; gap: 0 0.5rem; justify-content: space-between; align-items: baseline; min-width: 0; padding: 0.25rem 0.6rem; border-radius: var(--radius); background: var(--accent) }
.prospects dt { display: flex; gap: 0.3rem; min-width: 0; max-width: 100%; margin: 0; font-size: 0.8rem; font-weight: 400; color: inherit }
.prospects dt > span { overflow: hidden; text-overflow: ellipsis; white-space: nowrap }
.prospects dd { margin: 0; font-weight: 600; font-variant-numeric: tabular-nums; white-space: nowrap }
.prospects > .expected { background: var(--primary); color: var(--primary-foreground) }

@media (width < 64rem) {
  .prospects { grid-auto-columns: auto }
  .prospects > div { flex-direction: column; padding: 0.15rem 0.35rem }
  .prospects > .expected { min-width: max-content }
}
@media (width < 48rem) {
  .prospects :global(.odds) { display: none }
  .dock { display: grid; grid-template-columns: minmax(0, 1fr) auto; gap: 0.25rem }
  .prospects, .outcome { grid-column: 1 / -1 }
  .prospects { gap: 0.25rem }
  .prospects dt { font-size: 0.7rem }
  .dock :global(.end) { margin: 0 }
  .dock :global(.status) { white-space: normal }
}
