.route-warning { display: flex; order: -4; margin: 0; padding: 0.25rem 0.75rem; font-size: 0.85rem; line-height: 1.35; overflow-wrap: anywhere }
span { margin-block: auto }
a { color: inherit; font-weight: 700 }

/* In one column it's above the prompt, and a steady one is two or three lines high whatever it says. */
@media (max-width: 59rem) {
  .steady { height: 3rem; overflow-y: auto }
  .tall { height: 4rem }
  .all-clear { border: 1px dashed var(--border); border-radius: var(--radius); color: var(--muted-foreground) }
}

/* In two, it takes no room from the board, since there's enough to spare beside the tabs. */
@media not all and (max-width: 59rem) {
  .route-warning { position: absolute; inset-inline-end: 0; bottom: calc(100% + 0.6rem); width: calc(50% - 0.625rem); height: 3rem; overflow-y: auto }
  .all-clear { display: none }
}
