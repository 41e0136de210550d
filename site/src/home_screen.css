.shelf {
  display: grid;
  grid-template-columns: repeat(auto-fill, minmax(min(20rem, 100%), 1fr));
  gap: 1rem;
  padding: 0;
  list-style: none;
}
.card { position: relative; margin: 0; justify-content: space-between }
.card:hover { border-color: var(--ring) }
h3 { font-size: 1.2rem }
h3 a { color: inherit; text-decoration: none }

/* The title's link covers its whole card. */
h3 a::after { content: ""; position: absolute; inset: 0 }
