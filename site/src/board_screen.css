.board { position: relative }  /* for the warning beside the tabs */

/* A controller needs the map more than her own station. */
.directing .own { order: 1 }

/* In one column, an operator's own station comes right after the prompt. */
@media (max-width: 59rem) {
  .board { grid-template-columns: minmax(0, 1fr) }
  .board > .column { display: contents }
  .first, .column > :global(.alert) { order: -2 }
  .own { order: -1 }
  .checking-in { order: -3 }
}
