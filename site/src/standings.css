.standings :global(td.night) { width: 60% }
