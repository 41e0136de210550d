/* This lines each trainee's hours up with the sky above the table. */
@media (width >= 48rem) { .standings :global(:is(td.night, th:last-child)) { width: 60%; padding-inline: 0.2rem 1rem } }
