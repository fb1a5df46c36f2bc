.route-warning { padding: 0.25rem 0.75rem }
a { color: inherit; font-weight: 700 }
.all-clear { border: 1px dashed var(--border); border-radius: var(--radius); color: var(--muted-foreground) }
