#not-played { scroll-margin-top: calc(var(--top-bar) + 1rem) }
