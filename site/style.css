@import "stet/look";

/* The build works out the page's colors from this one. `stet doc PAGE-PARTS.look` has the other settings, and the classes. */
@palette { color: #17603f; gray: warm }

:root {
  --font-heading: "Iowan Old Style", "Palatino Linotype", Palatino, Georgia, serif;
  --font-size: 1rem;
  --red-suit: light-dark(#c02727, #ff8585);
  --felt: #14503a;
}

/* The green cloth of a card table. */
.felt {
  padding: 1.5rem;
  border-radius: 1rem;
  color: #fff;
  print-color-adjust: exact;
  background: radial-gradient(circle at 25% 0, #1f7050, var(--felt) 70%);
}

.banner { display: flex; flex-wrap: wrap; align-items: center; gap: 1.25rem }
.banner svg { flex: none; width: 3rem; height: 3rem; color: #e9cf8b }
.banner h2 { margin: 0; font: 700 clamp(1.375rem, 4vw, 2rem) / 1.25 var(--font-heading) }
.banner p { margin: 0; color: #d5e8dd }
.banner > div { flex: 1 1 13rem }
.banner .button { min-height: 2.75rem; padding-inline: 1.25rem; color: #14382a; background: #f3e2b0; font-weight: 600 }

/* A game's link covers its row. */
.games li { position: relative }
.games li a { color: var(--primary-text); font-size: 1.125rem; font-weight: 600 }
.games li a::after { content: ""; position: absolute; inset: 0 }

.with-bar { display: inline-grid; grid-template-columns: 7rem 5.75rem; white-space: nowrap; align-items: center; gap: 0.5rem }
.with-bar > :last-child { grid-column: -2 }

.pairs { counter-reset: pair }
.pair-row { display: flex; flex: 1; align-items: center; gap: 0.75rem; min-width: 0 }
.pair-row::before { counter-increment: pair; content: counter(pair) }

.pair-row::before, .pair-number {
  display: inline-grid;
  flex: none;
  place-items: center;
  width: 1.75rem;
  height: 1.75rem;
  border-radius: 50%;
  font-size: 0.8125rem;
  font-weight: 600;
  background: color-mix(in srgb, currentColor 10%, transparent);
}

.pair { display: inline-flex; align-items: center; gap: 0.5rem }
tr:has(.mine) { --row-background: color-mix(in srgb, var(--primary) 11%, var(--background)) }
.mine { font-weight: 600 }

.game-nav { display: flex; flex-wrap: wrap; gap: 0.25rem }
.game-nav a { padding: 0.5rem 0.875rem; border-radius: 2rem; color: var(--foreground); font-weight: 500; text-decoration: none }
.game-nav a:hover { background: var(--muted) }
.game-nav a[aria-current] { color: var(--primary-foreground); background: var(--primary) }

.board-chips { display: flex; flex-wrap: wrap; gap: 0.3125rem }

.board-chip {
  display: grid;
  place-items: center;
  width: 2rem;
  height: 2.25rem;
  border: 1px dashed var(--input);
  border-radius: 0.375rem;
  color: var(--muted-foreground);
  font-size: 0.875rem;
  font-weight: 600;
  text-decoration: none;
}

.board-chip.settled { border: 0; color: var(--foreground); background: color-mix(in srgb, var(--primary-text) 18%, var(--background)) }
.board-chip[aria-current] { border: 0; color: var(--primary-foreground); background: var(--primary) }

.round-tabs { flex-wrap: wrap; gap: 0 }
.round-tabs [role=tab] { min-width: 2.125rem; padding-inline: 0.375rem; justify-content: center }

.scoresheet th { white-space: normal; vertical-align: bottom }
.scoresheet th.figures { text-align: end }
.scoresheet td { width: auto; min-width: 0; padding-block: 0.375rem; white-space: normal; overflow-wrap: normal }
.scoresheet td.figures { white-space: nowrap }
.outcome { display: inline-flex; flex-wrap: wrap; align-items: center; gap: 0.125rem 0.5rem }
.scoresheet .outcome .badge { margin: 0; font-size: 0.8125rem }
.badge.doubt { max-width: 100%; white-space: normal }

@media (max-width: 40rem) {
  .sign-up { order: -1 }
  .people li > div { flex-basis: 100% }
  .game-nav { gap: 0 }
  .game-nav a { padding-inline: 0.625rem; font-size: 0.9375rem }
  .scoresheet :is(th, td):not(:first-child) { padding-inline-start: 0.25rem }
  .scoresheet :is(th, td):not(:last-child) { padding-inline-end: 0.25rem }
  .scoresheet th { font-size: 0.8125rem }
  .segmented button { flex-basis: auto; padding-inline: 0.25rem; font-size: 0.875rem }
  .with-bar { display: inline }
  .with-bar > span.tally-bar { display: none }
}

.plan { padding-inline-start: 1.25rem; list-style: disc }
.alert a { color: inherit }
.small-form { max-width: 28rem }

.welcome { display: flex; flex-wrap: wrap; place-content: center; gap: 1.5rem; min-height: 100dvh; padding: 1rem }
.welcome > .felt { width: 24rem; max-width: 100%; padding: 2rem; justify-content: center; align-content: center }
.welcome h1 { font-size: 2.25rem; line-height: 1.1 }
.welcome .suits { font-size: 1.75rem; color: #e9cf8b }
.welcome .sign-in { margin: 0 }

.sign-in { width: 100%; max-width: 24rem; margin-inline: auto }
.signed-out { visibility: hidden }
.sign-in-again { width: 26rem; border: 0; background: none; box-shadow: none }
.sign-in-again[open] { display: grid; gap: 1rem }
.sign-in-again > .row { order: -1 }
.sign-in-again::backdrop { background: var(--background) }
fieldset[name=code] { display: contents }

/* Long names. A name may be one word of 100 letters. It has to wrap without pushing anything off the screen,
   and a word that fits mustn't be split. src/long_names.tests tries that on every screen. */

/* Outside a table, it's enough to let a name break anywhere. The top bar grows to hold one. */
p, .list li small, [role=option], .my-name, .pair-names { white-space: normal; overflow-wrap: anywhere }
.banner, .pair-row { overflow-wrap: anywhere }
.my-name { max-width: 30vw }
.shell > header:has(.my-name) { height: auto; min-height: 3.25rem; padding-block: 0.25rem }

/* A table gives each column the least width that it needs, and shares out the rest by how much each would like.
   A name that can break anywhere needs just one letter, so ordinary words would be split beside a long one.
   PairName, in parts.stet, has its names twice, so that we can set those two widths separately. */
td .pair { display: flex }
td .pair-names { flex: 1 }

/* The inner span is the copy that's seen. It needs room for its longest word, up to --word-room, and then fills
   whatever the column gets. */
td .pair-names > span { display: block; width: min-content; min-width: 100%; max-width: var(--word-room); overflow-wrap: break-word }

/* The copy in data-names isn't seen. It would like one line, up to 25rem, so that names don't wrap needlessly. */
td .pair-names::after { content: attr(data-names); display: block; max-width: 25rem; height: 0; overflow: hidden; visibility: hidden }

/* --word-room is the most that a column of names can insist on without the table overflowing. No table has more
   than two such columns, and 12rem holds any ordinary word.
   A director's traveller is the tightest, since its margins and all else in a row take about 42rem. In a window
   too narrow for that, the tables drop some columns, which leaves room for 4rem. */
td .pair-names { --word-room: clamp(4rem, (100vw - 42rem) / 2, 12rem) }

/* The seating, which is the table that keeps names on a phone, has only two short columns beside them. So its
   names can have half of the window between them. */
td .names-on-phone .pair-names { --word-room: min(25vw, 12rem) }

@media (max-width: 40rem) {
  /* There's no room for both a pair's number and their names in two columns. PairName's `on_phone` says which stays. */
  .number-on-phone .pair-names, .names-on-phone .pair-number { display: none }

  /* The seating's other columns shrink to fit, and with the margins they take under 10rem. The names get the rest. */
  tr:has(.names-on-phone) td:not(:has(.names-on-phone)) { width: 1px }
  td .names-on-phone .pair-names { --word-room: calc((100vw - 10rem) / 2) }

  /* The unseen copy would then like only its longest word, so that spare room goes first to a word that's too long. */
  .names-on-phone .pair-names::after { display: grid; grid-template-columns: minmax(0, min-content); overflow-wrap: normal }
}
