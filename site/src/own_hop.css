.own-hop { padding: 0.2rem 0.75rem; border: 1px dashed var(--border); border-radius: var(--radius); color: var(--muted-foreground) }
.is-hers { border-color: transparent; background: #ffc75f; color: #2e1f00; font-weight: 600 }
