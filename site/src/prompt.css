/* This looks like a radio's display, in light mode too, so that it can be read across a table. */
.prompt { --glow: #ffc75f; --hop-size: clamp(1.5rem, 9.5cqi, 3.1rem); --words-size: 1.1rem; container-type: inline-size; display: grid; grid-template-columns: minmax(0, 1fr); overflow-wrap: anywhere; padding: 1.1rem 1.25rem 1.25rem; border: 1px solid #27425e; border-radius: calc(var(--radius) * 1.5); background: #0d2033; color: #e8eff6 }
.body { display: flex; flex-direction: column; gap: 1rem }
.stack { --gap: 0.55rem }
.prompt h2 { margin: 0; color: #9fb6cc; font-size: 0.8rem; letter-spacing: 0.1em; text-transform: uppercase }
header a { color: inherit; font-weight: 600 }
p { margin: 0 }

.hop { display: flex; flex-wrap: wrap; align-items: center; gap: 0 0.4em; color: var(--glow); font-size: var(--hop-size); line-height: 1.2 }
.hop :global(svg) { width: 0.9em; height: 0.9em }
.script, .idle { font-size: var(--words-size) }
.remaining, .prompt :global(.channel) { color: #b5c7d8 }
.caution { display: flex; gap: 0.5rem; color: var(--glow) }
.caution :global(svg) { flex: none; margin-top: 0.2em }
.yours { padding: 0.5rem 0.75rem; border-radius: var(--radius); background: var(--glow); color: #2e1f00; font-weight: 600 }

.under-way { --on-air: #6fe3a5; border-color: var(--on-air); box-shadow: 0 0 0 2px var(--on-air) }
.under-way h2 { padding-inline: 0.5rem; border-radius: 0.25rem; background: var(--on-air); color: #06281a; font-weight: 700 }
.outranked { padding: 0.5rem 0.75rem; border-radius: var(--radius); background: var(--urgency); color: var(--on-urgency) }
.outranked a { color: inherit; font-weight: 700 }

.side-panels { display: grid; grid-template-columns: repeat(auto-fit, minmax(min(16.5rem, 100%), 1fr)); gap: 0.6rem; margin-top: 0.6rem }
.side { --hop-size: 1.3rem; --words-size: 0.92rem; --notes: 7.6rem; padding: 0.65rem 0.75rem; line-height: 1.35 }
.side .stack { --gap: 0.25rem }
.side header { flex-wrap: nowrap; font-size: 0.85rem; white-space: nowrap }
.side h2 { overflow: hidden; font-family: var(--font-call); font-size: 0.9rem; letter-spacing: 0; text-overflow: ellipsis; text-transform: none; white-space: nowrap }
.side .yours, .side .outranked, .side .caution { padding: 0.05rem 0.4rem; font-size: 0.8rem }
.side.under-way { box-shadow: none }
.side:not(.under-way) { border: 1px dashed #7d90a5; background: none; color: inherit }
.side:not(.under-way) h2 { color: inherit }

/* An operator has no buttons to keep in place, so their own hop comes first. */
.side-panels:not(.directing) .side:has(.yours) { order: -1 }

/* A steady panel is as tall as its unseen .room. --notes allows for its header, notices and buttons. */
.steady > * { grid-area: 1 / 1 }
.steady.lead { --hop-size: clamp(1.5rem, 8cqi, 2.4rem); --words-size: 1rem; --notes: 15rem; padding: 0.75rem; line-height: 1.35 }
.steady.lead .stack { --gap: 0.35rem }
.room { padding-bottom: var(--notes); visibility: hidden }
.room::before { content: ""; display: block; height: calc(var(--hop-size) * 1.2) }
.room::after { content: attr(data-words); display: block; font-size: var(--words-size) }
.steady .hop { font-size: min(var(--hop-size), 100cqi / (0.62 * var(--letters) + 1.8)) }  /* so that it takes one line */
.steady .body { contain: size; gap: 0.4rem }
.steady .stack { flex: 1; order: -2; align-content: start; overflow-y: auto }
.steady .remaining { order: 1 }  /* so that a long route can't push a warning out of sight */
.steady.under-way .remaining { display: none }
.steady .body > .caution, .steady .body > .outranked { order: -1 }
.steady.lead .yours, .steady.lead .outranked { padding: 0.15rem 0.5rem; font-size: 0.85rem }

/* A wide one has its buttons in one row, which leaves a laptop room for the side frequencies'. */
@container (min-width: 30rem) {
  .lead .room { --notes: 11.75rem }
}
