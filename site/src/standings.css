/* Each trainee's hours line up with the sky above the table. They go below the figures, unless the
   night is short enough and the screen wide enough to have them side by side. */
@media (width >= 48rem) {
  .standings :global(tr) { display: grid; grid-template-columns: minmax(0, 1fr) repeat(5, 6.5rem); border-bottom: 1px solid var(--border) }
  .standings :global(:is(th, td)) { align-content: center; height: auto; border: 0 }
  .standings :global(td.night) { grid-column: 1 / -1; justify-self: end; width: 60%; padding-inline: 0.2rem 1rem }
  .standings :global(th:last-child) { display: none }
}
@media (width >= 72rem) {
  .short { --hours-width: 44cqw }
  .short :global(.sky small) { font-size: 0.62rem }
  .short :global(tr) { grid-template-columns: minmax(0, 1fr) 5rem 5rem 6.25rem 6.25rem 5.5rem 44.5% }
  .short :global(:is(td.night, th:last-child)) { display: block; grid-column: auto; width: 100%; padding-inline: 0.2rem 1rem }
}
