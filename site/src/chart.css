.chart { container-type: inline-size; display: grid; gap: 3px; padding: 0 1rem 1rem; border-radius: var(--radius) }

/* The hours and the sky stay in view above a long list. */
.head { position: sticky; top: var(--top-bar); z-index: 1; display: grid; gap: 3px; margin-inline: -1rem; padding: 0.75rem 1rem 0.5rem; border-radius: var(--radius); background: inherit }
:global(.cramped) .head { position: static }

.chart :global(ul) { gap: 3px }
.chart :global(li) { margin: 0 -0.5rem; padding: 0 0.5rem; gap: 0; border: 0; background: #1f2552 }

/* The cells are measured against the chart, so they line up even where a row has a drag handle. */
.line { display: grid; grid-template-columns: minmax(0, 1fr) var(--hours-width, 60cqw); gap: 0.25rem 1rem; align-items: center; width: 100% }
.cells { display: grid; grid-auto-flow: column; grid-auto-columns: minmax(0, 1fr); gap: 3px }
.hours { font-size: 0.75rem; text-align: center; white-space: nowrap }

.sky { display: grid; place-items: center; align-content: center; height: 2.75rem; border-radius: 4px; background: var(--sky); color: var(--on-sky) }
.sky small { color: inherit; font-size: 0.7rem; white-space: nowrap }
.crowded .sky small { display: none }
.unknown { background: #ffffff14 }

.track { padding-block: 0.25rem }
.chart > .track { border-top: 1px solid #ffffff1a }
.job { display: grid; grid-template-columns: 1.25rem 1fr auto; gap: 0.5rem; align-items: center }
.job small { display: flex; flex-wrap: wrap; gap: 0 0.5rem; align-items: center; color: #b9bee3 }
.chance { flex-basis: 100%; color: #eef0ff; font-variant-numeric: tabular-nums }
.rank { color: #b9bee3; text-align: end; font-variant-numeric: tabular-nums }
.worth { display: grid; justify-items: end; max-width: 5.75rem; text-align: end }
.fate-done, .fate-done small { color: var(--work) }
.fate-outranked small { color: var(--missed) }

.mark { display: grid; place-items: center; height: 1.9rem; border-radius: 4px; background: #ffffff1f; transition: background-color 0.4s }
.mark-done { background: var(--work); color: #2b1c00 }
.mark-passed_over { color: var(--missed); background: #ff9d9d26; box-shadow: inset 0 0 0 1px var(--missed) }
.mark-sky_too_poor { background: repeating-linear-gradient(135deg, #ffffff4d 0 2px, #ffffff0f 2px 7px) }
.mark-spare { background: none; box-shadow: inset 0 0 0 1px #ffffff38 }

.telescope { padding-bottom: 0.75rem }
.strip { font-size: 0.8rem; font-weight: 600; white-space: nowrap }
.strip > * { overflow: hidden }
.idle { border: 1px dashed; background: none; color: var(--muted-foreground); font-weight: 400 }

.legend { display: flex; flex-wrap: wrap; gap: 0.5rem 1.25rem; justify-content: end; margin-top: 0.75rem; font-size: 0.8rem }
.legend > span { display: flex; gap: 0.4rem; align-items: center }
.legend .mark { width: 1.75rem; height: 1.3rem }

/* A long night's cells are narrow, so their icons shrink and their numbers turn sideways. */
.cells > * { grid-template-columns: minmax(0, 1fr) }
.cells :global(svg) { max-width: 100% }
@media (width < 64rem) {
  .sky small { display: none }
  .strip.crowded > * { grid-template: 100% / 100%; writing-mode: vertical-rl; font-size: 0.65rem; line-height: 1 }
}
@media (width < 48rem) {
  .line { grid-template-columns: minmax(0, 1fr) }
  .line > .cells { justify-self: end; width: calc(100cqw - 2.5rem) }
  .sky { height: 2rem }
  .crowded .hours > :nth-child(even) { visibility: hidden }
}

/* Where a name has little width, a long one could outgrow a short window, so it gets its own line. */
@media (height < 28rem) and ((width < 32rem) or (48rem <= width < 64rem)) {
  .job { row-gap: 0 }
  .job > div:not(.worth) { display: contents }
  .job-name { grid-column: 2 / -1 }
  .rank { grid-row: span 2 }
}
