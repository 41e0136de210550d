/* The bar stays in view, so that nobody misses that their order hasn't been handed in. */
.bar { position: sticky; bottom: 0; z-index: 2; padding-block: 0.75rem; background: var(--background) }
.bar small { display: block }
.rehearsed { font-size: 1.15rem }

/* On a phone it sits above the navigation. */
@media (width < 48rem) {
  .bar { bottom: calc(var(--look-bars) - var(--top-bar)); display: grid; grid-template-columns: 1fr auto; gap: 0.25rem; padding-block: 0.5rem }
  .bar > div { grid-column: 1 / -1 }
  .bar .end { margin: 0 }
  .bar .status { white-space: normal }
}
