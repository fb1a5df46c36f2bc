.buttons { display: grid; grid-template-columns: 30% 1fr; gap: 0.5rem; align-items: start; outline: none }
.buttons:not(:has(button)) { display: none }
.row button { flex: 1 }
.row .main { flex-basis: 100% }
button { min-height: 2.9rem; padding-inline: 0.75rem; font-size: 1rem }
button:not(.main) { background: #24405c; color: inherit }
.main { background: var(--glow); color: #2e1f00; font-weight: 700 }
button:enabled:hover { filter: brightness(1.08) }

.side { grid-template-columns: 1fr }
.side .row { flex-wrap: nowrap }
.side .row .main { flex: 1.5 }
