@import "stet/look";

@palette { color: #1d4e89; gray: cool }

:root { --radius: 6px }

/* The frame */
.account { height: auto; text-align: start; line-height: 1.2 }
.account small { display: block; color: var(--muted-foreground); font-weight: 400 }
.account small::first-letter { text-transform: uppercase }
.halves { --column-width: 24rem; align-items: start }
.short-form { max-width: 32rem }

/* A machine's code, like the number on its windshield */
.code {
  display: inline-block; flex: none; min-width: 2.4em; padding: .1em .35em; border: 1.5px solid; border-radius: 4px;
  font-size: .8em; font-weight: 700; line-height: 1.35; text-align: center; font-variant-numeric: tabular-nums;
}
.named small { display: block; color: var(--muted-foreground); font-weight: 400 }
.team > header h3 { flex: 1 }
.team > header { --gap: .25rem }
.machine > div { flex: 1 }

/* Signing in */
.lobby { padding-top: 12vh }
.sign-in { width: 100%; max-width: 24rem; margin-inline: auto; border-top: 4px solid var(--primary) }
.signed-out { visibility: hidden }
.sign-in-again { width: 26rem; border: 0; background: none; box-shadow: none }
.sign-in-again[open] { display: grid; gap: 1rem }
.sign-in-again > .row { order: -1 }
.sign-in-again::backdrop { background: var(--background) }
fieldset[name=code] { display: contents }
