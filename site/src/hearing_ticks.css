fieldset { min-width: 0; margin: 0; padding: 0; border: 0 }
legend { margin-bottom: 0.5rem; padding: 0; font-weight: 600 }
.ticks { display: grid; grid-template-columns: repeat(auto-fill, minmax(9rem, 1fr)); gap: 0.5rem }
label { display: flex; align-items: center; gap: 0.6rem; min-height: 3rem; padding: 0.35rem 0.65rem; border: 1px solid var(--border); border-radius: var(--radius) }
label:has(:checked) { border-color: var(--primary-text); background: color-mix(in srgb, var(--primary) 9%, transparent) }
label > span { display: grid; min-width: 0; line-height: 1.25 }
input { flex: none; margin: 0 }
small { overflow: hidden; color: var(--muted-foreground); font-weight: 400; text-overflow: ellipsis; white-space: nowrap }
.off-air { border-style: dashed }
.off-air .call { color: var(--muted-foreground) }
