.board { position: relative; grid-template-columns: repeat(2, minmax(0, 1fr)) }  /* positioned for the warning beside the tabs */

/* A controller needs the map more than a station of her own. */
.directing .checking-in { order: 1 }

/* In one column, nothing whose height changes may come before a station's boxes. So they're above
   the prompt, unless that's a controller's, which keeps its height. */
@media (max-width: 59rem) {
  .board { grid-template-columns: minmax(0, 1fr) }
  .board > .column { display: contents }
  .first, .column > :global(.alert) { order: -2 }
  .own, .checking-in { order: -3 }
  .directing .own { order: -1 }
}
