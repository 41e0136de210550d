.shelf {
  display: grid;
  grid-template-columns: repeat(auto-fill, minmax(min(20rem, 100%), 1fr));
  gap: 1rem;
  padding: 0;
  list-style: none;
}
.card { position: relative; margin: 0; justify-content: space-between }
.card:hover { border-color: var(--ring) }
h3 { font-size: 1.2rem }
h3 a { color: inherit; text-decoration: none }

/* The title's link covers its whole card. */
h3 a::after { content: ""; position: absolute; inset: 0 }

.forecast { display: flex; gap: 2px; height: 2rem; border-radius: 4px; overflow: hidden }
.forecast > span { flex: 1; display: grid; place-items: center; min-width: 0; background: var(--sky, var(--accent)); color: var(--on-sky) }
