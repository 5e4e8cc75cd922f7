@import "stet/look";

@palette { color: #1d4e89; gray: cool }

:root { --radius: 6px }

/* The frame */
.account { height: auto; text-align: start; line-height: 1.2 }
.account small { display: block; color: var(--muted-foreground); font-weight: 400 }
.account small::first-letter { text-transform: uppercase }
.halves { --column-width: 24rem; align-items: start }
.short-form { max-width: 32rem }

/* Signing in */
.lobby { padding-top: 12vh }
.sign-in { width: 100%; max-width: 24rem; margin-inline: auto; border-top: 4px solid var(--primary) }
.signed-out { visibility: hidden }
.sign-in-again { width: 26rem; border: 0; background: none; box-shadow: none }
.sign-in-again[open] { display: grid; gap: 1rem }
.sign-in-again > .row { order: -1 }
.sign-in-again::backdrop { background: var(--background) }
fieldset[name=code] { display: contents }
