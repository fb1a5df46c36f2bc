header a { color: inherit; font-weight: 600 }
.hop { display: flex; flex-wrap: wrap; align-items: center; gap: 0 0.4em; color: var(--glow); font-size: var(--hop-size); line-height: 1.2 }
.hop :global(svg) { width: 0.9em; height: 0.9em }
.script { font-size: var(--words-size) }
.remaining { color: #b5c7d8 }
.caution { display: flex; gap: 0.5rem; color: var(--glow) }
.caution :global(svg) { flex: none; margin-top: 0.2em }
.yours { padding: 0.5rem 0.75rem; border-radius: var(--radius); background: var(--glow); color: #2e1f00; font-weight: 600 }
.outranked { padding: 0.5rem 0.75rem; border-radius: var(--radius); background: var(--urgency); color: var(--on-urgency) }
.outranked a { color: inherit; font-weight: 700 }
