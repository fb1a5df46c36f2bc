.pair { display: grid; grid-template-columns: repeat(2, minmax(0, 1fr)); gap: 0.5rem 0.75rem }
select { width: 100% }
fieldset { min-width: 0; margin: 0; padding: 0; border: 0 }
legend { margin-bottom: 0.35rem; padding: 0 }
.choice { display: flex; align-items: center; gap: 0.6rem; padding: 0.5rem 0.65rem; border: 1px solid var(--border); border-radius: var(--radius) }
.choice:has(:checked) { border-color: var(--primary-text); background: color-mix(in srgb, var(--primary) 9%, transparent) }
.choice input { flex: none; margin: 0 }
.choice > span { display: grid; justify-items: start; gap: 0.15rem }
