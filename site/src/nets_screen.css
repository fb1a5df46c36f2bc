.nets { display: grid; grid-template-columns: repeat(auto-fill, minmax(min(22rem, 100%), 1fr)); gap: 1rem; margin: 0; padding: 0; list-style: none }
.card { position: relative; display: grid; gap: 0.5rem; align-content: start; overflow-wrap: anywhere }
.card > * { margin: 0 }
.card:hover { border-color: var(--primary-text) }
h2 a { color: inherit; text-decoration: none }
h2 a::after { content: ""; position: absolute; inset: 0 }
