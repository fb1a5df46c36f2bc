section { --wire: light-dark(#6b7f94, #7d90a5); --route: light-dark(#d97706, #ffc75f); --called: light-dark(#15803d, #6fe3a5) }
.map { display: block; width: 100%; max-height: 34rem; padding-bottom: 1.5rem }

.wire { stroke: var(--wire); stroke-width: 1.6; transition: opacity 0.15s }
.one-way { stroke-dasharray: 5 4; marker-end: url(#arrow) }
.faint { opacity: 0.15 }
#arrow { fill: var(--wire) }

.node { cursor: pointer; pointer-events: bounding-box }
circle { fill: var(--card); stroke: var(--primary-text); stroke-width: 2.5 }
[aria-pressed=true] circle { stroke-width: 5 }
.off-air circle { stroke: var(--wire); stroke-width: 1.5; stroke-dasharray: 3 3 }
text.call { fill: var(--foreground); font-size: 16px }
.location, .off-air text.call { fill: var(--muted-foreground) }
.location { font-size: 12.5px }

.legend { display: flex; flex-wrap: wrap; gap: 0.25rem 1.25rem; margin: 0; padding: 0; color: var(--muted-foreground); font-size: 0.8rem; list-style: none }
.legend li { display: flex; align-items: center; gap: 0.4rem }
.legend svg { flex: none; width: 36px; height: 18px }

.hop { stroke: var(--route); stroke-width: 2.5; marker-end: url(#route-arrow) }
.hop.next { stroke-width: 5 }
.hop.called { stroke: var(--called); stroke-width: 6; marker-end: url(#called-arrow) }
.hop.one-way { stroke-dasharray: 9 6 }
#called-arrow { fill: var(--called) }
#route-arrow { fill: var(--route) }
.holding circle { fill: var(--urgency); stroke: var(--urgency); stroke-dasharray: none }
.held { fill: var(--on-urgency); font-size: 15px; font-weight: 700 }
.key { box-sizing: border-box; width: 1.1rem; border-radius: 50%; background: var(--wire); color: var(--card); font-size: 0.7rem; font-weight: 700; line-height: 1.1rem; text-align: center }

/* On a phone the whole drawing shrinks, so it drops the locations to make room for larger call signs.
   `letter_width` in ring.stet goes by this size. */
@media (max-width: 34rem) {
  .frame { margin-inline: -1rem }
  .map { padding-bottom: 2.25rem }
  text.call { font-size: 21px; translate: 0 8px }
  .location { display: none }
}
