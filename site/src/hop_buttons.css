button { min-height: 2.9rem; padding-inline: 1.1rem; font-size: 1rem }
button:not(.record) { background: #24405c; color: inherit }
.record { flex: 1; background: var(--glow); color: #2e1f00; font-weight: 700 }
button:hover { filter: brightness(1.08) }
