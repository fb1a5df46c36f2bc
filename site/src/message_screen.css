.wording { font-family: var(--font-call); overflow-wrap: anywhere; white-space: pre-wrap }
.original .wording { padding-inline-start: 0.75rem; border-inline-start: 3px solid var(--border); color: var(--muted-foreground) }

.replies { display: grid; gap: 0.5rem; margin: 0; padding: 0; list-style: none }

.trail { margin: 0 0 0 0.3rem; padding: 0; border-inline-start: 2px solid var(--border); list-style: none }
.trail li { position: relative; display: flex; gap: 0.75rem; padding: 0.3rem 0 0.3rem 1rem }
.trail li::before { content: ""; position: absolute; top: 0.72rem; left: -6px; width: 10px; height: 10px; border-radius: 50%; background: var(--primary-text) }
time { flex: none; min-width: 4.5rem; color: var(--muted-foreground) }
