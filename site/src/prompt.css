/* This looks like a radio's display, in light mode too, so that it can be read across a table. */
.prompt { --glow: #ffc75f; container-type: inline-size; display: grid; gap: 1rem; padding: 1.1rem 1.25rem 1.25rem; border: 1px solid #27425e; border-radius: calc(var(--radius) * 1.5); background: #0d2033; color: #e8eff6 }
.stack { --gap: 0.55rem }
.prompt h2 { margin: 0; color: #9fb6cc; font-size: 0.8rem; letter-spacing: 0.1em; text-transform: uppercase }
header a { color: inherit; font-weight: 600 }
p { margin: 0 }

.hop { display: flex; flex-wrap: wrap; align-items: center; gap: 0 0.4em; color: var(--glow); font-size: clamp(1.5rem, 9.5cqi, 3.1rem); line-height: 1.2 }
.hop :global(svg) { width: 0.9em; height: 0.9em }
.script, .idle { font-size: 1.1rem }
.remaining { color: #b5c7d8 }
.caution { display: flex; gap: 0.5rem; color: var(--glow) }
.caution :global(svg) { flex: none; margin-top: 0.2em }
.yours { padding: 0.5rem 0.75rem; border-radius: var(--radius); background: var(--glow); color: #2e1f00; font-weight: 600 }

.under-way { --on-air: #6fe3a5; border-color: var(--on-air); box-shadow: 0 0 0 2px var(--on-air) }
.under-way h2 { padding-inline: 0.5rem; border-radius: 0.25rem; background: var(--on-air); color: #06281a; font-weight: 700 }
.outranked { padding: 0.5rem 0.75rem; border-radius: var(--radius); background: var(--urgency); color: var(--on-urgency) }
.outranked a { color: inherit; font-weight: 700 }
