/* A person's buttons stay together, beside their name or else below it. */
.buttons { flex-wrap: wrap; align-self: center; max-width: 100% }
.buttons:not(:has(button)) { display: none }
@media (width < 48rem) { .buttons { flex-basis: 100% } }
