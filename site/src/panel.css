/* This looks like a radio's display, in light mode too, so that it can be read across a table. */
.prompt { --glow: #ffc75f; --hop-size: clamp(1.5rem, 9.5cqi, 3.1rem); --words-size: 1.1rem; container-type: inline-size; display: grid; grid-template-columns: minmax(0, 1fr); overflow-wrap: anywhere; padding: 1.1rem 1.25rem 1.25rem; border: 1px solid #27425e; border-radius: calc(var(--radius) * 1.5); background: #0d2033; color: #e8eff6 }
.body { display: flex; flex-direction: column; gap: 1rem }
.body :global(.stack) { --gap: 0.55rem }
.prompt :global(h2) { margin: 0; color: #9fb6cc; font-size: 0.8rem; letter-spacing: 0.1em; text-transform: uppercase }
.prompt :global(p) { margin: 0 }
.prompt :global(.channel) { color: #b5c7d8 }

.under-way { --on-air: #6fe3a5; border-color: var(--on-air); box-shadow: 0 0 0 2px var(--on-air) }
.under-way :global(h2) { padding-inline: 0.5rem; border-radius: 0.25rem; background: var(--on-air); color: #06281a; font-weight: 700 }

.side { --hop-size: 1.3rem; --words-size: 0.92rem; --notes: 7.6rem; padding: 0.65rem 0.75rem; line-height: 1.35 }
.side :global(.stack) { --gap: 0.25rem }
.side :global(header) { flex-wrap: nowrap; font-size: 0.85rem; white-space: nowrap }
.side :global(h2) { overflow: hidden; font-family: var(--font-call); font-size: 0.9rem; letter-spacing: 0; text-overflow: ellipsis; text-transform: none; white-space: nowrap }
.side :global(:is(.yours, .outranked, .caution)) { padding: 0.05rem 0.4rem; font-size: 0.8rem }
.side.under-way { box-shadow: none }
.side:not(.under-way) { border: 1px dashed #7d90a5; background: none; color: inherit }
.side:not(.under-way) :global(h2) { color: inherit }

/* A steady panel is as tall as its unseen .room. --notes allows for its header, notices and buttons. */
.steady > * { grid-area: 1 / 1 }
.steady.lead { --hop-size: clamp(1.5rem, 8cqi, 2.4rem); --words-size: 1rem; --notes: 15rem; padding: 0.75rem; line-height: 1.35 }
.steady.lead :global(.stack) { --gap: 0.35rem }
.room { padding-bottom: var(--notes); visibility: hidden }
.room::before { content: ""; display: block; height: calc(var(--hop-size) * 1.2) }
.room::after { content: attr(data-words); display: block; font-size: var(--words-size) }
.steady :global(.hop) { font-size: min(var(--hop-size), 100cqi / (0.62 * var(--letters) + 1.8)) }  /* so that it takes one line */
.steady .body { contain: size; gap: 0.4rem }
.steady :global(.stack) { flex: 1; order: -2; align-content: start; overflow-y: auto }
.steady :global(.remaining) { order: 1 }  /* so that a long route can't push a warning out of sight */
.steady.under-way :global(.remaining) { display: none }
.steady .body > :global(:is(.caution, .outranked)) { order: -1 }
.steady.lead :global(:is(.yours, .outranked)) { padding: 0.15rem 0.5rem; font-size: 0.85rem }

/* A wide one has its buttons in one row, which leaves a laptop room for the side frequencies'. */
@container (min-width: 30rem) {
  .lead .room { --notes: 11.75rem }
}
