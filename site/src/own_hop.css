/* It's three lines high whatever it says, since her boxes are below it. */
.own-hop { display: flex; order: -4; height: 4rem; margin: 0; padding: 0.2rem 0.75rem; overflow-y: auto; border: 1px dashed var(--border); border-radius: var(--radius); color: var(--muted-foreground); font-size: 0.85rem; line-height: 1.35; overflow-wrap: anywhere }
span { margin-block: auto }
.is-hers { border-color: transparent; background: #ffc75f; color: #2e1f00; font-weight: 600 }

/* In two columns, the prompt is beside her boxes and says the same. */
@media not all and (max-width: 59rem) {
  .own-hop { display: none }
}
