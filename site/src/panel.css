/* This looks like a radio's display, in light mode too, so that it can be read across a table. */
.prompt { --glow: #ffc75f; --hop-size: clamp(1.5rem, 9.5cqi, 3.1rem); --words-size: 1.1rem; container-type: inline-size; display: grid; grid-template-columns: minmax(0, 1fr); overflow-wrap: anywhere; padding: 1.1rem 1.25rem 1.25rem; border: 1px solid #27425e; border-radius: calc(var(--radius) * 1.5); background: #0d2033; color: #e8eff6 }
.body { display: flex; flex-direction: column; gap: 1rem }
.body :global(.stack) { --gap: 0.55rem }
.prompt :global(h2) { margin: 0; color: #9fb6cc; font-size: 0.8rem; letter-spacing: 0.1em; text-transform: uppercase }
.prompt :global(p) { margin: 0 }
.prompt :global(.channel) { color: #b5c7d8 }

.under-way { --on-air: #6fe3a5; border-color: var(--on-air); box-shadow: 0 0 0 2px var(--on-air) }
.under-way :global(h2) { padding-inline: 0.5rem; border-radius: 0.25rem; background: var(--on-air); color: #06281a; font-weight: 700 }

.side { --hop-size: 1.3rem; --words-size: 0.92rem; padding: 0.65rem 0.75rem; line-height: 1.35 }
.side :global(.stack) { --gap: 0.25rem }
.side :global(header) { flex-wrap: nowrap; font-size: 0.85rem; white-space: nowrap }
.side :global(h2) { overflow: hidden; font-family: var(--font-call); font-size: 0.9rem; letter-spacing: 0; text-overflow: ellipsis; text-transform: none; white-space: nowrap }
.side :global(:is(.yours, .outranked, .caution)) { padding: 0.05rem 0.4rem; font-size: 0.8rem }
.side.under-way { box-shadow: none }
.side:not(.under-way) { border: 1px dashed #7d90a5; background: none; color: inherit }
.side:not(.under-way) :global(h2) { color: inherit }

/* A steady panel is as tall as its unseen .longest, which has one line for the two call signs, the
   longest script, and --other-lines for all the rest. What it really shows is laid over that.

   So if you add a line to a panel, add its height to --other-lines below. Have the test "five
   hops fit a phone or a laptop", in src/side_panels.tests, show that line too. It fails if a size is
   too small. */
.steady-panel > * { grid-area: 1 / 1 }
.steady-panel .body { contain: size; gap: 0.4rem }
.longest { padding-bottom: var(--other-lines); visibility: hidden }
.longest::before { content: ""; display: block; height: calc(var(--hop-size) * 1.2) }  /* the line height of .hop */
.longest::after { content: attr(data-words); display: block; font-size: var(--words-size) }

/* A side frequency has its header (about 1.3rem), a row of buttons (2.9), the gaps (1.4), and 2 for warnings. */
.side .longest { --other-lines: 7.6rem }

/* The prompt has its header and frequency (about 2.5rem), two rows of buttons (6.3), the gaps (1.8), and
   4.4 for the route or warnings. */
.lead .longest { --other-lines: 15rem }

/* A wide one has its buttons in one row, and so is about a row shorter. That leaves a laptop room
   for the side frequencies' buttons. */
@container (min-width: 30rem) {
  .lead .longest { --other-lines: 11.75rem }
  .steady-panel :global(.buttons .row .main) { flex: 1.5 }
}

/* The call signs shrink until they fit on their one line. In em, a monospace letter is 0.6 wide, and
   the arrow and the gaps beside it are 1.7. Both are rounded up. */
.steady-panel :global(.hop) { --letter-width: 0.62; --arrow-width: 1.8; font-size: min(var(--hop-size), 100cqi / (var(--letter-width) * var(--letters) + var(--arrow-width))) }

/* From the top down, it has the hop, which scrolls if it must, a call's alerts, and the buttons at its foot. */
.steady-panel :global(.stack) { flex: 1; order: -2; align-content: start; overflow-y: auto }
.steady-panel .body > :global(:is(.caution, .outranked)) { order: -1 }
.steady-panel :global(.buttons) { align-items: end }
.steady-panel :global(.remaining) { order: 1 }  /* so that a long route can't push a warning out of sight */
.steady-panel.under-way :global(.remaining) { display: none }

/* It's set tighter than a panel that can grow. */
.steady-panel.lead { --hop-size: clamp(1.5rem, 8cqi, 2.4rem); --words-size: 1rem; padding: 0.75rem; line-height: 1.35 }
.steady-panel.lead :global(.stack) { --gap: 0.35rem }
.steady-panel.lead :global(:is(.yours, .outranked)) { padding: 0.15rem 0.5rem; font-size: 0.85rem }
.steady-panel :global(.buttons .row button) { padding-inline: 0.25rem; font-size: 0.9rem; line-height: 1.15; white-space: normal }
.steady-panel :global(.buttons .row svg) { display: none }
