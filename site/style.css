@import "stet/look";

@palette { color: #1d4e89; gray: cool }

:root {
  --radius: 6px;
  --pass: light-dark(#14603a, #7fdca8);
  --pass-fill: light-dark(#dcf0e3, #14352a);
  --fail: light-dark(#a02219, #ffa69e);
  --fail-fill: light-dark(#fbe3e0, #45201f);
  --open: light-dark(#775000, #f3cd77);
  --open-fill: light-dark(#fdf0cc, #3b3015);
}

/* The frame */
.shell { overflow-wrap: break-word }
.shell :is(h1, h2, h3, hgroup) { max-width: 100% }
.account { height: auto; text-align: start; line-height: 1.2 }
.account small { display: block; color: var(--muted-foreground); font-weight: 400 }
.account small::first-letter { text-transform: uppercase }
.banner, .alert { max-width: none }
.banner {
  padding: .35rem .75rem;
  border-radius: var(--radius);
  background: var(--muted);
  font-size: .875rem;
  text-align: center;
}
.shell nav a { position: relative }
.count {
  min-width: 1.2rem;
  padding-inline: .3rem;
  border-radius: 1rem;
  background: var(--primary);
  color: var(--primary-foreground);
  font-size: .75rem;
  font-weight: 700;
  line-height: 1.2rem;
  text-align: center;
}
.halves { --column-width: 24rem; align-items: start }
.short-form { max-width: 32rem }

/* Stet's lists and tables cut a long line short, and a long word can widen the page. Give the class
   `whole` to text that has to be read to its end. A name with its caption is always whole. */
.whole, .named { white-space: normal; overflow-wrap: anywhere }
.named small { display: block; color: var(--muted-foreground); font-weight: 400 }

/* A request to join a team. On a phone, its buttons go below it. */
.application { flex-wrap: wrap }

/* A machine's code, like the number on its windshield */
.code {
  display: inline-block;
  flex: none;
  min-width: 2.4em;
  padding: .1em .35em;
  border: 1.5px solid;
  border-radius: 4px;
  font-size: .8em;
  font-weight: 700;
  line-height: 1.35;
  text-align: center;
  font-variant-numeric: tabular-nums;
}
.code.ours {
  border-color: var(--primary);
  background: var(--primary);
  color: var(--primary-foreground);
}

/* A machine's code beside its name and its team */
.machine-name {
  display: flex;
  gap: .6rem;
  align-items: center;
  line-height: 1.25;
  color: var(--foreground);
}
.machine-name b { font-weight: 600 }

/* Teams */
.team > header h3 { flex: 1 }
.team > header { --gap: .25rem; margin-bottom: 0 }
.team > .list { margin-block: .25rem 0 }
.machine > div { flex: 1 }
.machine > label { flex: none }
.machine { flex-wrap: wrap; row-gap: .25rem }
.machine > .machine-builds { flex: 1 0 100%; align-items: baseline; font-size: .875rem }
.machine-builds > :first-child { flex: 1 1 8rem; border: 0; color: var(--muted-foreground) }
.machine-builds summary { padding-block: 0 }
.machine-builds summary::after { flex: none }

/* The scoreboard */
.masthead { padding-bottom: .75rem; border-bottom: 3px double var(--foreground) }
.masthead + .stats > div { padding-top: 0; border-top: 0 }
@media screen { .matrix { max-height: 85dvh } }
.matrix table { width: 100% }
.matrix :is(th, td) { padding: 2px; border: 0; vertical-align: middle }
.matrix th { padding-block: .5rem; vertical-align: top; white-space: normal }
.matrix th .machine-name { flex-direction: column; gap: .3rem; text-align: center }
.matrix th.corner { width: 12rem; vertical-align: bottom; font-size: .75rem }
.matrix td:first-child { padding-inline-end: .75rem }
.square {
  display: grid;
  place-content: center;
  justify-items: center;
  min-width: 6.25rem;
  height: 3.1rem;
  border: 1px solid var(--border);
  border-radius: 3px;
  line-height: 1.25;
  color: var(--muted-foreground);
  text-decoration: none;
}
.square:hover { outline: 2px solid var(--primary); outline-offset: -1px }
.square b { display: flex; gap: .2rem; align-items: center; font-size: .85rem; font-weight: 600 }
.square small { font-size: .75rem }
.square.unsettled { border-color: transparent; background: var(--open-fill) }
.square.unsettled small { color: var(--open); font-weight: 600 }
.square.outcome-passed {
  border-color: transparent;
  background: var(--pass-fill);
  color: var(--pass);
}
.square.outcome-no_pass {
  border-color: transparent;
  background: var(--fail-fill);
  color: var(--fail);
}
.square.booked { border: 1.5px dashed var(--primary-text) }
.square.booked small { color: var(--primary-text); font-weight: 600 }
/* The data table leaves a wide gap after a column of numbers, and is too wide for a small phone. */
.standings :is(th, td):nth-child(2) { padding-inline: .25rem 0 }
.standings table { min-width: 0 }
.points { font-size: 1.15rem }

/* Lists of pairings */
.last { flex-wrap: nowrap; width: 100% }
.last > :is(a, button) { flex: none }
.why { flex: 1; line-height: 1.3 }
.holdups { margin: 0; text-align: start }

/* Sending a vehicle to a bay */
.last:has(> button.end) { flex-wrap: wrap; justify-content: end }
.last > button.end + a { margin-inline-start: 0 }
.empty-bays li { flex-wrap: wrap; row-gap: .25rem }
.empty-bays li > b { flex: 0 0 7.5rem }
.empty-bays .machine-name { flex: 1 1 8rem }
.send-form select { width: 100%; min-width: 0 }

/* Faults */
.cards {
  display: grid;
  grid-template-columns: repeat(auto-fill, minmax(min(26rem, 100%), 1fr));
  gap: 1.25rem;
  align-items: start;
}
.fault { border-top: 4px solid var(--fail) }
.fault.awaiting { border-top-color: var(--open) }
.fault li { flex-wrap: wrap; row-gap: .25rem }
.fault li > div { flex: 1 1 10rem }
.fault-alert {
  display: flex;
  flex-wrap: wrap;
  gap: .25rem .6rem;
  align-items: center;
  padding: .6rem .8rem;
  border: 1px solid var(--border);
  border-inline-start: 4px solid var(--fail);
  border-radius: 3px;
  background: var(--card);
  color: inherit;
  text-decoration: none;
}
.fault-alert svg { color: var(--fail) }
.fault-alert span { flex: 1 1 16rem }
.fault-alert b { color: var(--primary-text); font-weight: 600 }

/* The form for a fix */
.hint { margin-top: -.75rem; color: var(--muted-foreground) }
.retests label { display: flex; align-items: start; width: 100% }
.retests .named { flex: 1 }

/* A pairing */
.reading { width: 100%; max-width: 48rem; margin-inline: auto }
.badges { --gap: .35rem }
.contestants {
  display: grid;
  grid-template-columns: 1fr auto 1fr;
  gap: 1rem;
  align-items: center;
  padding-block: 1rem;
  border-block: 1px solid var(--border);
}
.contestants b { display: block; margin-bottom: .25rem; font-size: 1.1rem }
.contestants > :last-child { text-align: end }
.contestants > svg { width: 1.75rem; height: 1.75rem; color: var(--muted-foreground) }
.overtaken { display: grid; justify-items: start }
.score { border-top: 4px solid var(--fail) }
.score.is-pass { border-top-color: var(--pass) }

/* A sheet's five steps */
.mark-passed { --ink: var(--pass); --fill: var(--pass-fill) }
.mark-failed { --ink: var(--fail); --fill: var(--fail-fill) }
.mark-not_reached { --ink: var(--muted-foreground); --fill: var(--muted) }
.marks {
  display: grid;
  grid-template-columns: repeat(5, 1fr);
  gap: 4px;
  margin: 0;
  padding: 0;
  list-style: none;
}
.marks li {
  display: grid;
  gap: 2px;
  margin: 0;
  padding: .5rem .6rem;
  border-radius: 4px;
  background: var(--fill);
  font-size: .85rem;
}
.marks b { display: flex; gap: .25rem; align-items: center; color: var(--ink) }
.builds {
  display: flex;
  flex-wrap: wrap;
  gap: .25rem 1.25rem;
  margin: 0;
  padding: 0;
  font-size: .85rem;
  list-style: none;
}
.builds li { margin: 0 }
.builds .differs { padding-inline: .5rem; border-radius: 4px }
:is(.marks, .builds) .differs { outline: 2px solid var(--foreground); outline-offset: -2px }
.notes {
  padding-inline-start: .75rem;
  border-inline-start: 3px solid var(--border);
  white-space: pre-wrap;
}
.signatures { display: grid; grid-template-columns: 1fr 1fr; gap: 1.5rem }
.signature b {
  display: block;
  border-bottom: 1px solid var(--muted-foreground);
  font: italic 1.25rem/1.6 Georgia, serif;
}
.signature small { color: var(--muted-foreground) }

.history { display: grid; gap: 1rem; margin: 0; padding-inline-start: 1.75rem }
.history > li { margin: 0 }
.history > li > small { display: block; color: var(--muted-foreground) }
.history :is(.builds, .marks, .notes) { margin-top: .4rem }
.history .marks li { padding: .2rem .5rem; font-size: .75rem; gap: 0 }

.build-choices {
  display: grid;
  grid-template-columns: repeat(auto-fit, minmax(min(14rem, 100%), 1fr));
  gap: .75rem;
}
.build-choices select { width: 100%; min-width: 0 }
.step-choice {
  display: grid;
  grid-template-columns: 1.4fr repeat(3, 1fr);
  gap: .375rem;
  align-items: center;
  padding-block: .3rem;
}
.step-choice > span { font-weight: 600 }
.step-choice label {
  position: relative;
  display: flex;
  gap: .25rem;
  align-items: center;
  justify-content: center;
  width: auto;
  min-height: 2.75rem;
  border: 1px solid var(--border);
  border-radius: var(--radius);
  font-size: .875rem;
  white-space: nowrap;
}
.step-choice input {
  position: absolute;
  inset: 0;
  width: 100%;
  height: 100%;
  margin: 0;
  opacity: 0;
  cursor: pointer;
}
.step-choice label:has(:checked) {
  border-color: var(--ink);
  background: var(--fill);
  color: var(--ink);
  font-weight: 600;
}
.step-choice label:has(:focus-visible) { outline: 2px solid var(--ring); outline-offset: 1px }

/* Up to this width, the look has the navigation at the bottom, with each icon above its label. */
@media screen and (width <= 48rem) {
  .count { position: absolute; top: .15rem; inset-inline-start: calc(50% + .3rem) }
}

/* The top bar. An account whose name or team doesn't fit beside the navigation goes below it. */
@media screen and (width > 48rem) {
  .shell > header { flex-wrap: wrap; height: auto; min-height: 3.25rem; padding-block: .125rem }
  .brand, .account { flex: 1 1 min-content; max-width: max-content }
  .account { min-width: 0; white-space: normal }
  .account > .wide-only { min-width: 0 }
  @media (width < 56rem) { .shell > header { gap: .25rem } }
}

/* Phones. The data table sets its widths inline, so it takes !important to narrow the grid. */
@media screen and (max-width: 40rem) {
  .marks { grid-template-columns: 1fr; gap: 2px }
  .marks li { grid-template-columns: 1fr auto }
  .step-choice { grid-template-columns: 1fr 1fr 1.25fr }
  .step-choice > span { grid-column: 1 / -1 }
  .fixtures tbody tr:has(.last) { display: grid; grid-template-columns: 1fr 1fr }
  .fixtures tr::before, .fixtures tr::after { display: none }
  .signatures { grid-template-columns: 1fr; gap: .5rem }
  .fixtures td:is(:first-child, :has(.last)) { grid-column: 1 / -1 }
  .matrix table { width: auto !important; min-width: 100% !important; table-layout: auto }
  .matrix :is(col, th) { width: auto !important; min-width: 0 !important }
  .matrix .named, .matrix .corner span { display: none }
  .square { min-width: 3.1rem; text-align: center; white-space: normal }
  .square b { flex-direction: column; gap: 0 }
  .square :is(b, small) { font-size: .625rem }
  .contestants { gap: .5rem }
  .application > div { flex-basis: 100% }
  .moves button { flex: 1 1 auto }
}

/* A team's record */
.record-machine {
  margin-top: 1rem;
  padding-bottom: .4rem;
  border-bottom: 2px solid var(--foreground);
  break-after: avoid;
}
.record article {
  --gap: .5rem;
  padding-bottom: 1rem;
  border-bottom: 1px solid var(--border);
  break-inside: avoid;
}
.record > h3 { break-after: avoid }
.scores .named { min-width: 7rem }
.record .signature b { font-size: 1rem }

@media print {
  .shell > header, .record button { display: none }
  .marks, .square { print-color-adjust: exact }
}

/* Signing in */
.lobby { margin-top: 3rem }

/* When the shell itself is refused, the sign-in form takes its place with no layout around it. */
.site-frame:not(:has(main)) { max-width: 32rem; margin-inline: auto; padding: 5rem 1rem }
.sign-in {
  width: 100%;
  max-width: 24rem;
  margin-inline: auto;
  border-top: 4px solid var(--primary);
}
.signed-out { visibility: hidden }
.sign-in-again { width: 26rem; border: 0; background: none; box-shadow: none }
.sign-in-again[open] { display: grid; gap: 1rem }
.sign-in-again > .row { order: -1 }
.sign-in-again::backdrop { background: var(--background) }
fieldset[name=code] { display: contents }
