.group { padding: 0; overflow: hidden }
h2 { display: flex; align-items: center; gap: 0.5rem; margin: 0; padding: 0.75rem 1.1rem }
ol { margin: 0; padding: 0; list-style: none }
li { padding: 0.6rem 1.1rem; border-top: 1px solid var(--border) }

.message { position: relative; display: grid; grid-template-columns: 2.4rem 6.2rem minmax(0, 1fr) auto; gap: 0.2rem 0.5rem; align-items: baseline; justify-items: start }
.message:hover { background: var(--muted) }
.message > a { color: inherit; font-weight: 700; text-decoration: none }
.message > a::after { content: ""; position: absolute; inset: 0 }
.where { display: grid }
small { color: var(--muted-foreground) }
.reason { color: light-dark(#a3320f, #ffa685) }

@media (max-width: 34rem) {
  .message { grid-template-columns: 2.4rem 1fr auto }
  .where { grid-area: 2 / 2 / auto / -1 }
}
