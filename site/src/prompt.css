.idle { font-size: var(--words-size) }
.side-panels { display: grid; grid-template-columns: repeat(auto-fit, minmax(min(16.5rem, 100%), 1fr)); gap: 0.6rem; margin-top: 0.6rem }

/* An operator has no buttons to keep in place, so their own hop comes first. */
.side-panels:not(.directing) > :global(.side:has(.yours)) { order: -1 }
