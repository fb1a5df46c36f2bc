.net { display: grid; grid-template-columns: minmax(0, 1fr); gap: 1.25rem; align-content: start; width: 100%; max-width: 75rem; margin-inline: auto; padding: 1.25rem clamp(1rem, 3vw, 2rem) 3rem }
header { display: flex; flex-wrap: wrap; align-items: center; gap: 0.25rem 1rem }
h1 { min-width: 0; margin: 0; font-size: 1.5rem; overflow-wrap: anywhere }
.sides { display: flex; flex-wrap: wrap; gap: 0 1rem; margin: 0; font-size: 0.85rem; overflow-wrap: anywhere }
nav { display: flex; gap: 1.5rem; margin-top: -0.75rem; border-bottom: 1px solid var(--border) }
nav a { margin-bottom: -1px; padding-block: 0.6rem; border-bottom: 2px solid transparent; color: var(--muted-foreground); font-weight: 500; text-decoration: none }
nav a:hover, nav a[aria-current] { color: var(--foreground) }
nav a[aria-current] { border-color: var(--primary-text) }

@media (max-width: 34rem) {
  .net { gap: 1rem; padding-top: 0.75rem }
  h1 { width: 100%; font-size: 1.25rem }
  .end { width: 100%; margin-block: 0.25rem }
  .end > button { flex: 1 }
}
