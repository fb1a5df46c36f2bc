@import "stet/look";

/* The build works out the page's colors from this one. It's blue so that red and amber can mean urgency. */
@palette { color: #17578f; gray: cool }

:root { --font-call: ui-monospace, "SF Mono", Menlo, Consolas, "DejaVu Sans Mono", monospace }

.welcome { display: grid; grid-template-columns: repeat(auto-fit, minmax(min(19rem, 100%), 1fr)); gap: 2rem 4rem; place-content: center; align-items: center; max-width: 58rem; min-height: 100dvh; margin-inline: auto; padding: 1.5rem }
.welcome h1 { font-size: 2.5rem }
.welcome > .stack:first-child svg { width: 3.5rem; height: 3.5rem; color: var(--primary-text) }
.welcome > .stack:first-child p { font-size: 1.15rem; color: var(--muted-foreground) }

.sign-in { width: 100%; max-width: 24rem; margin-inline: auto }
.signed-out { visibility: hidden }
.sign-in-again { width: 26rem; border: 0; background: none; box-shadow: none }
.sign-in-again[open] { display: grid; gap: 1rem }
.sign-in-again > .row { order: -1 }
.sign-in-again::backdrop { background: var(--background) }

.frequency { font-family: var(--font-call); color: var(--primary-text) }
.channel { margin: 0; overflow-wrap: anywhere }
.call { font-family: var(--font-call); font-weight: 700; white-space: nowrap }
.call-field { font-family: var(--font-call); text-transform: uppercase }

.net h2 { font-size: 1.05rem }
.card > header { margin: 0 }
.subject { flex: 1 1 7rem; min-width: 0; overflow-wrap: anywhere }
.subject h2 { display: flex; flex-wrap: wrap; align-items: center; gap: 0.25rem 0.6rem; font-size: 1.4rem }

/* The button lines up with the fields, and stays there when a message appears under one. */
.one-line { display: flex; flex-wrap: wrap; align-items: start; gap: 0.75rem }
.one-line > div { flex: 1 1 8rem; max-width: 20rem }
.one-line > button { margin-top: 1.6rem }

.halves { display: grid; grid-template-columns: repeat(auto-fit, minmax(min(27rem, 100%), 1fr)); gap: 1.25rem; align-items: start }
.halves > * { min-width: 0 }
.column { display: grid; grid-template-columns: minmax(0, 1fr); gap: 1.25rem }

.urgency-emergency { --urgency: #c62828; --on-urgency: #fff }
.urgency-priority { --urgency: #f5b335; --on-urgency: #2e1f00 }
.urgency-welfare { --urgency: #1b7a63; --on-urgency: #fff }
.urgency-routine { --urgency: #5d6d7e; --on-urgency: #fff }
.urgency { display: inline-block; padding: 0.1rem 0.45rem; border-radius: 0.25rem; background: var(--urgency); color: var(--on-urgency); font-size: 0.72rem; font-weight: 700; letter-spacing: 0.04em; line-height: 1.5; text-transform: uppercase }
.route .ahead { font-weight: 400 }
