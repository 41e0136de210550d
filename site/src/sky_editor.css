.editor { display: flex; gap: 3px; padding: 1rem 1rem 0.25rem; border-radius: var(--radius); overflow-x: auto }
.column { flex: 1 0 1.5rem; display: grid; grid-template-rows: repeat(5, 2rem); gap: 3px }
.column > span { place-self: center; font-size: 0.75rem; white-space: nowrap }
.names { flex: none; padding-inline-end: 0.25rem }
.names > span { justify-self: start }
label { position: relative; display: flex; align-items: center; justify-content: center; border-radius: 4px; background: #ffffff14 }
label:hover { background: #ffffff38 }
label.filled { background: color-mix(in srgb, var(--sky) 45%, transparent) }
label:has(:checked) { background: var(--sky); color: var(--on-sky) }
label:has(:focus-visible) { outline: 2px solid #fff }
input { position: absolute; inset: 0; width: 100%; height: 100%; margin: 0; opacity: 0; cursor: pointer }
