/* The browser would scroll to follow something else that moved, or if the page ended within a screen
   of the target and then got shorter. */
:global(.net):has(.steady-target) { overflow-anchor: none }
.steady-target { position: relative }
.steady-target::after { content: ""; position: absolute; top: 100%; width: 1px; height: 100vh; pointer-events: none }

.notice { display: flex; margin: 0; font-size: 0.85rem; line-height: 1.35; overflow-wrap: anywhere }
span { margin-block: auto }

/* These heights are two and three of those lines, with a notice's padding and border. */
.steady-notice { height: 3rem; overflow-y: auto }
.three-lines { height: 4rem }
