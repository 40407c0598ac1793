@import "stet/look";

/* Indigo, as a kendo jacket is dyed, leaves green, amber and red free to mean something. */
@palette { color: #35408f; gray: warm }

:root {
  --radius: 0.5rem;
  --font-heading: "Iowan Old Style", "Palatino Linotype", Palatino, Georgia, serif;
}

/* Each status has a fill, and an ink to draw on it. Fresh is quiet, so that the work stands out. */
[data-status=fresh] { --fill: light-dark(#bfe3cc, #1f4a35); --ink: light-dark(#17603a, #8fdcb0) }
[data-status=outdated] { --fill: light-dark(#f6d688, #5e4a1a); --ink: light-dark(#6b4a05, #f6d688) }
[data-status=broken] { --fill: light-dark(#c5302b, #cf3b35); --ink: #fff }
[data-status=never_tried] { --fill: var(--muted); --ink: var(--muted-foreground) }

p.alert { max-width: none }
.note { margin: 0; white-space: pre-wrap; overflow-wrap: anywhere }
.version { color: var(--muted-foreground); font-weight: 400 }
.footnote { font-size: 0.85em }
.footnote svg { display: inline; margin-inline-end: 0.35em; vertical-align: -0.15em }

/* A main column, with a narrower one beside it if there's room. */
.beside { display: grid; grid-template-columns: minmax(0, 1fr); align-items: start; gap: 2rem }
.beside > aside { display: grid; gap: 1.75rem }
.beside > aside :is(h2, section > p) { margin: 0 }
.beside > aside h2 { font-size: 1.15rem }
@media (width >= 64rem) {
  .beside { grid-template-columns: minmax(0, 1fr) var(--aside-width, 20rem) }

  /* A grid of over twenty fighters needs the whole width. */
  .beside:has(.grid tbody tr:nth-child(21)) { grid-template-columns: minmax(0, 1fr) }
}

/* ## The board */

.square {
  display: grid; place-items: center; flex: none; width: 1.9rem; aspect-ratio: 1;
  border-radius: 0.35rem; background: var(--fill); color: var(--ink);
  print-color-adjust: exact;
}
.square.mirror { border-radius: 50% }
.square.was-broken { box-shadow: inset 0 0 0 2px light-dark(#c5302b, #f0736d) }
.square.dimmed { opacity: 0.15 }

.tally { display: grid; grid-template-columns: repeat(4, 1fr); gap: 0.5rem }
.tally button {
  display: grid; grid-template-columns: auto 1fr; align-items: center; gap: 0 0.7rem;
  padding: 0.55rem 0.75rem; border: 1px solid var(--border); border-radius: var(--radius);
  background: var(--card); text-align: start; line-height: 1.2;
}
.tally button:hover { border-color: var(--input) }
.tally button[aria-pressed=true] { border-color: var(--primary); box-shadow: 0 0 0 1px var(--primary) }
.tally .square { grid-row: span 2 }
.tally strong { font-size: 1.3rem; font-variant-numeric: tabular-nums }
.tally strong + span { color: var(--muted-foreground); font-size: 0.85rem; white-space: nowrap }

.grid-frame {
  isolation: isolate; overflow: auto; padding: 0 0.75rem 0.75rem 0; background: var(--card);
  border: 1px solid var(--border); border-radius: var(--radius);
}
.grid-frame.crowded { --square-size: 1.6rem }
@media screen { .grid-frame.crowded { max-height: 80dvh } }
.grid { display: table; width: auto; margin-inline: auto; border-collapse: separate; border-spacing: 0 }
.grid :is(th, td) { padding: 1.5px; border: 0; color: var(--foreground); font-weight: 500 }
.grid .square { width: var(--square-size, 2.4rem); transition: opacity 0.15s }
.grid .square:hover { outline: 2px solid var(--foreground) }
.grid thead :is(th, td) { position: sticky; top: 0; z-index: 1; background: var(--card) }
.grid thead td { inset-inline-start: 0; z-index: 2 }
.grid thead th { padding-block: 0.75rem 0.4rem; vertical-align: bottom; text-align: center }
.grid thead span {
  display: inline-block; max-height: 7rem; overflow: hidden; writing-mode: vertical-rl; rotate: 180deg;
  text-align: start; text-overflow: ellipsis; white-space: nowrap; vertical-align: bottom;
}
.grid tbody th {
  position: sticky; inset-inline-start: 0; z-index: 1; padding-inline: 0.75rem 0.5rem;
  background: var(--card); text-align: end; white-space: nowrap;
}
.grid tbody th a {
  display: inline-block; max-width: min(9rem, 22vw); overflow: hidden; color: inherit;
  text-decoration: none; text-overflow: ellipsis; vertical-align: bottom;
}
.grid tbody th small { display: inline-block; min-width: 1.7rem; font-weight: 400 }
.grid tbody tr:hover th a { color: var(--primary-text); text-decoration: underline }

/* ## A session */

.session { --aside-width: 26rem }
.bouts { display: grid; gap: 0.75rem; margin: 0; padding: 0; list-style: none }
.bout { display: flex; flex-wrap: wrap; align-items: start; gap: 0.75rem 1rem; margin: 0 }
.bout > div { flex: 1 1 14rem; min-width: 0 }
.bout h3 { margin: 0; font: 700 1.2rem var(--font-heading); overflow-wrap: anywhere }
.bout h3 a { color: inherit; text-decoration: none }
.bout h3 a:hover { text-decoration: underline }
.bout p.row { margin: 0.75rem 0 0 }
:is(.bout, .station) dl { display: grid; gap: 0.5rem; margin: 0.75rem 0 0 }
:is(.bout, .station) dl > div { padding-inline-start: 0.75rem; border-inline-start: 2px solid var(--primary) }
:is(.bout, .station) dt { color: var(--primary-text); font-size: 0.85em; font-weight: 600 }
.own-bouts { padding-block: 1rem 0.25rem; border-color: var(--primary) }
.own-bouts h2 { margin: 0; font-size: 1.15rem }
.own-bouts .entry { flex-wrap: wrap; align-items: center }
.own-bouts .entry > div { flex-basis: 12rem }
:is(.bout, .entry) > .row { --gap: 0.25rem; flex-wrap: nowrap }
.takers, .on-sheet { justify-self: start }
.bout :is(.takers, .on-sheet) { margin-inline-start: 0.5rem }
.bout-number {
  display: grid; place-items: center; width: 2.25rem; aspect-ratio: 1; border-radius: 50%;
  background: var(--primary); color: var(--primary-foreground); font-weight: 700;
}

/* ## A playtest */

.planning { align-items: end }
.leave-out { display: grid; flex-basis: 100%; gap: 0.35rem; min-width: 0; margin-block: 0.5rem }
.leave-out [role=listbox] {
  display: grid; grid-template-columns: repeat(auto-fill, minmax(9.5rem, 1fr));
  grid-auto-rows: max-content; max-height: 11rem; margin: 0; overflow-y: auto;
}
.leave-out [role=option] { min-height: 2.4rem; white-space: normal }
.leave-out [aria-checked=true] :is(svg, span) { color: var(--primary-text); font-weight: 600 }
.leave-out p { margin: 0 }
.leave-out [role=option], .left-out { overflow-wrap: anywhere }
.sheets {
  display: grid; grid-template-columns: repeat(auto-fill, minmax(min(20rem, 100%), 1fr));
  align-items: start; gap: 1rem;
}
.station { margin: 0; padding: 1rem; overflow-wrap: anywhere }
.station h2 { margin: 0; font-size: 1.15rem }
.station.mine { border-color: var(--primary); box-shadow: 0 0 0 1px var(--primary) }
.station > header { display: flex; align-items: start; justify-content: space-between; gap: 0.75rem }
.station > header button { flex: none }
.station .row { --gap: 0.25rem 0.5rem }
.station dl, .bout-buttons { margin-top: 0.35rem }
.station [data-outcome=not_needed] h3 { color: var(--muted-foreground) }

/* ## One fighter */

.strip { display: inline-flex; gap: 1px; width: 8rem; height: 0.7rem; margin-inline-end: 0.6rem }
.strip > span { flex: 1; border-radius: 1px; background: var(--fill) }
.opponents {
  display: grid; grid-template-columns: repeat(auto-fill, minmax(14rem, 1fr)); gap: 0.25rem;
  padding: 0; list-style: none;
}
.opponents li { margin: 0 }
.opponents a {
  display: flex; align-items: center; gap: 0.75rem; padding: 0.5rem;
  border-radius: var(--radius); color: inherit; text-decoration: none;
}
.opponents a:hover { background: var(--accent) }
.opponents .square + span { display: grid; line-height: 1.3; overflow-wrap: anywhere }

/* ## One pairing */

h1 { overflow-wrap: anywhere }
h1 a { color: inherit; text-decoration: none }
h1 a:hover { text-decoration: underline }
.banner {
  display: flex; flex-wrap: wrap; align-items: center; gap: 0.5rem 1rem; padding: 1rem;
  border: 1px solid var(--border); border-radius: var(--radius);
  background: color-mix(in srgb, var(--fill) 14%, var(--card));
}
.banner .square { width: 2.75rem }
.banner > div { flex: 1 1 12rem }
.banner p { margin: 0 }

/* ## Changes and reports */

.activity { width: 100%; max-width: 48rem; margin-inline: auto }
.timeline { margin: 0; padding: 0; list-style: none }
.entry { display: flex; align-items: start; gap: 0.75rem; margin: 0; padding-block: 0.75rem }
.entry + .entry { border-top: 1px solid var(--border) }
.entry > div { display: grid; flex: 1; gap: 0.15rem; min-width: 0 }
.entry h3 { margin: 0; font: 600 1em var(--font-sans); overflow-wrap: anywhere }
.entry h3 a { color: inherit; text-decoration: none }
.entry h3 a:hover { text-decoration: underline }
.entry small { color: var(--muted-foreground) }
.withdrawn :is(h3, .note) { color: var(--muted-foreground); text-decoration: line-through }
.withdrawn .square { opacity: 0.35 }
.marker {
  display: grid; place-items: center; flex: none; width: 1.9rem; aspect-ratio: 1; border-radius: 50%;
  background: color-mix(in srgb, var(--primary) 14%, transparent); color: var(--primary-text);
}

/* ## Checking in */

.check-in { width: 100%; max-width: 48rem; margin-inline: auto }
.versus { display: grid; grid-template-columns: 1fr auto 1fr; gap: 0.75rem }
.corner { align-content: start; min-width: 0 }
.vs { align-self: center; color: var(--muted-foreground); font: italic 1.5rem var(--font-heading) }
.verdicts { display: grid; grid-template-columns: 1fr 1fr; gap: 0.75rem; padding: 0; border: 0 }
.verdict {
  display: flex; align-items: center; gap: 0.75rem; padding: 0.9rem; cursor: pointer;
  border: 1px solid var(--border); border-radius: var(--radius); background: var(--card);
}
.verdict > svg { order: 1; width: 1.5rem; height: 1.5rem; margin-inline-start: auto; color: var(--edge) }
.verdict[data-status=fresh] { --edge: var(--ink) }
.verdict[data-status=broken] { --edge: var(--fill) }
.verdict > span { display: grid }
.verdict:has(:checked) {
  border-color: var(--edge); box-shadow: 0 0 0 1px var(--edge);
  background: color-mix(in srgb, var(--edge) 10%, var(--card));
}

@media (width < 40rem) {
  .tally { grid-template-columns: 1fr 1fr }
  .grid { --square-size: 1.6rem }
  .grid thead span, .grid tbody th a { max-inline-size: 4.5rem }
  .grid tbody th small { display: none }
  .newcomer > div { flex-basis: 100% }
  .past-link { flex: none; padding-inline: 0; color: var(--primary-text) }
  .past-link + button { flex: none; margin-inline-start: auto }
  .versus, .verdicts { grid-template-columns: 1fr }
  .vs { text-align: center; line-height: 1 }
}

/* ## Signing in */

.welcome {
  display: grid; grid-template-columns: repeat(auto-fit, minmax(min(20rem, 100%), 1fr));
  align-content: center; align-items: center; gap: 2rem 3rem;
  max-width: 56rem; min-height: 100dvh; margin-inline: auto; padding: 1.5rem;
}
.welcome h1 { font-size: 2.5rem; line-height: 1.1 }
.welcome h1 + p { font-size: 1.1rem }
.emblem { display: grid; grid-template-columns: repeat(3, max-content); gap: 4px }
.emblem .square { width: 2.75rem }
.account { width: 100%; max-width: 28rem; margin-inline: auto }
.sign-in { width: 100%; max-width: 24rem; margin-inline: auto }
.signed-out { visibility: hidden }
.sign-in-again { width: 26rem; border: 0; background: none; box-shadow: none }
.sign-in-again[open] { display: grid; gap: 1rem }
.sign-in-again > .row { order: -1 }
.sign-in-again::backdrop { background: var(--background) }
fieldset[name=code] { display: contents }
