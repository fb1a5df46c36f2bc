/* This is the only sheet that knows whether the board has one column or two, and what comes first. */
.board { position: relative; grid-template-columns: repeat(2, minmax(0, 1fr)) }  /* positioned for the warning beside the tabs */

/* A controller needs the map more than a station of her own. */
.directing .checking-in { order: 1 }

/* One column, from the top down. The lists and the map follow, and last a controller's form to check
   in. Only what's steady may come before a station's boxes, and an operator's prompt isn't. */
@media (max-width: 59rem) {
  .board { grid-template-columns: minmax(0, 1fr) }
  .board > .column { display: contents }

  .board > :global(.notice) { order: -4 }  /* the warning of no route, and then her own hop */
  .own, .checking-in { order: -3 }         /* an operator's station, or her form to check in */
  .panels, .voice-hint { order: -2 }       /* the prompt and the side frequencies */
  .directing .own { order: -1 }            /* a controller's station */
}

/* Two columns. The warning takes no room from them, since there's enough to spare beside the tabs.
   The prompt is beside her boxes, and says which hop is hers. */
@media not all and (max-width: 59rem) {
  .board > :global(.route-warning) { position: absolute; inset-inline-end: 0; bottom: calc(100% + 0.6rem); width: calc(50% - 0.625rem); height: 3rem; overflow-y: auto }
  .board > :global(:is(.all-clear, .own-hop)) { display: none }
}
