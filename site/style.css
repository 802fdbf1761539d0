@import "stet/look";

/* The build works out the page's colors from this one. `stet doc PAGE-PARTS.look` has the other settings, and the classes. */
@palette { color: #0b6aa8; gray: cool }

.sign-in { width: 100%; max-width: 24rem; margin-inline: auto }
.signed-out { visibility: hidden }
.sign-in-again { width: 26rem; border: 0; background: none; box-shadow: none }
.sign-in-again[open] { display: grid; gap: 1rem }
.sign-in-again > .row { order: -1 }
.sign-in-again::backdrop { background: var(--background) }
fieldset[name=code] { display: contents }

.account { display: flex; align-items: center; gap: 0.5rem; color: inherit; text-decoration: none }
.short-form { max-width: 30rem }
.note { max-width: 65ch; white-space: pre-line; overflow-wrap: anywhere }
h1 { overflow-wrap: anywhere }
main > .alert { max-width: none }
main > :is(.alert, .note) + .summary { margin-top: 1.5rem }

/* In their usual corner, toasts would cover the next row's buttons. */
@media (min-width: 64rem) { .toasts { --toasts-inset: auto auto 1rem 1rem } }

/* Forms */
.form-dialog { width: 36rem }
.form-dialog fieldset { display: grid; gap: 0.5rem; margin: 0; padding: 0; border: 0 }
.form-dialog legend { margin-bottom: 0.375rem; padding: 0; font-weight: 600 }
.fields { display: grid; grid-template-columns: repeat(auto-fit, minmax(min(13rem, 100%), 1fr)); gap: 0.75rem 1rem }
fieldset .fields { grid-template-columns: 1fr 1fr }
.stop { display: grid; grid-template-columns: minmax(0, 1fr) minmax(0, 1fr) auto; gap: 0.5rem 1rem }
.stop > button { grid-area: 1 / 3; margin-top: 1.625rem }
@media (max-width: 40rem) { .stop > div { grid-column: 1 / 3 } }
.presets { --gap: 0.375rem }
.choices { gap: 0.25rem 1.25rem }

/* What the board is narrowed to */
.room-summary { display: flex; align-items: start; gap: 0.75rem; padding: 0.875rem 1rem; border-radius: var(--radius); background: color-mix(in srgb, var(--primary) 10%, var(--card)) }
.room-summary > div { flex: 1; min-width: 0; overflow-wrap: anywhere }
.room-summary > button { border: 1px solid var(--input); background: var(--card) }
.room-summary :is(h2, p) { margin: 0 0 0.25rem }

/* Gauges. A range's color goes from deep blue, through teal, to green as it gets warmer. */
.frozen { --climate: light-dark(#4257c9, #8c9cf5) }
.chilled { --climate: light-dark(#0b86b8, #4fc0ea) }
.cool { --climate: light-dark(#2c8f68, #5fcb9f) }
.any-climate { --climate: light-dark(#7d93a8, #7d93a8) }

.gauge { display: inline-grid; gap: 0.25rem; justify-items: end; padding-block: 0.5rem; vertical-align: middle }
@media (max-width: 40rem) { .gauge { justify-items: start; padding-top: 0; vertical-align: top } }
.lines > small { display: block; max-width: 22rem; white-space: normal; overflow-wrap: anywhere }
.row-link { font-weight: 600 }
.gauge .thermometer { width: 8rem }
.thermometer { position: relative; display: block; height: 0.5rem; border-radius: 1rem; background: var(--border) }
.thermometer > span { position: absolute; inset-block: 0; min-width: 4px; border-radius: inherit; background: var(--climate) }

.floor { display: grid; grid-template-rows: 1fr 1fr; grid-auto-flow: column; grid-auto-columns: minmax(2px, var(--pallet, 0.5rem)); gap: 2px }
.floor > span { height: calc(var(--pallet, 0.5rem) * 0.7); border-radius: 2px; box-shadow: inset 0 0 0 1px var(--input) }
.floor > .taken { background: var(--primary); box-shadow: none }
.gauge .floor { max-width: 9rem }
.summary { --pallet: 1.125rem }
.summary .thermometer { margin-top: 0.5rem; height: 0.75rem }
.summary .floor { margin-top: 0.25rem }

/* A trip's legs. A line joins its places, down the page on a phone and across it otherwise. */
.itinerary { display: grid; gap: 0.75rem; border: 0; padding: 0 }
.itinerary :is(h2, h3, p, ol, li, dl, dt, dd) { margin: 0 }
.itinerary ol { display: grid; max-width: none; padding: 0 0 0 0.375rem; list-style: none; font-size: 0.875rem; overflow-wrap: anywhere }
.itinerary li { position: relative; display: grid; gap: 0.5rem; padding: 0 0 1rem 1.125rem; border: 0 solid var(--primary); border-left-width: 2px }
.itinerary li:last-child { padding-bottom: 0; border-color: transparent }
.itinerary li::before { content: ""; position: absolute; top: 0; left: -7px; width: 12px; height: 12px; border-radius: 50%; background: var(--primary) }
.itinerary h3 { font-size: 1rem; line-height: 1.25 }
.place { margin-top: -0.25rem }
.leg { display: grid; align-content: start; gap: 0.25rem; padding: 0.625rem 0.75rem; border: 1px solid var(--border); border-radius: var(--radius); background: var(--card); --pallet: 0.875rem }
.moves { display: grid; grid-template-columns: 1.75rem minmax(0, 1fr); align-content: start; gap: 0.125rem 0.375rem }
.moves:empty { display: none }
.moves dt { grid-column: 1; font-weight: 600 }
.moves dd { grid-column: 2 }

@media (min-width: 64rem) {
  .itinerary ol { grid-auto-flow: column; grid-auto-columns: minmax(0, 1fr); grid-template-rows: auto auto auto; padding-top: 0.375rem }
  .itinerary li { grid-row: span 3; grid-template-rows: subgrid; padding: 1.125rem 0.75rem 0 0; border-width: 2px 0 0 }
  .itinerary li::before { top: -7px; left: 0 }
  .leg { grid-row: 2 }
  .moves { grid-row: 3 }
}

/* Lists of loads. The heading and each row have the same columns, so the bars line up with the scale. */
.loads { display: grid; gap: 0; border: 0; padding: 0 }
.loads > .empty { max-width: none; padding: 1.25rem; border: 1px dashed var(--border); border-radius: var(--radius) }
.loads > ul { margin: 0; padding: 0; list-style: none; border: 1px solid var(--border); border-radius: var(--radius); background: var(--card) }
.load-heading, .load { display: grid; grid-template-columns: minmax(0, 17.5rem) minmax(0, 1fr) minmax(0, 16rem) 10.5rem; column-gap: 1.25rem; padding-inline: 1rem }
.load-heading { align-items: end; margin-bottom: 0.5rem; border-inline: 1px solid transparent }
.load-heading h2 { margin: 0; margin-inline-start: -1rem }
.load + .load { border-top: 1px solid var(--border) }
.load .about { display: flex; flex-wrap: wrap; align-content: center; align-items: center; gap: 0.25rem 0.5rem; padding-block: 0.75rem }
.load h3 { margin: 0; font-size: 1rem; overflow-wrap: anywhere }
.load .about > p { flex-basis: 100%; margin: 0; font-size: 0.875rem }
.stretch { overflow-wrap: anywhere }
.needs { display: flex; flex-wrap: wrap; align-items: center; gap: 0.25rem 0.75rem }
.needs .range { font-weight: 600 }
.deal { grid-area: 1 / 4; display: grid; align-content: center; justify-items: end; gap: 0.375rem; padding-block: 0.75rem }
.deal .row { --gap: 0.375rem; justify-content: end }
.deal .row:empty { display: none }
.price { font-size: 1.0625rem; font-variant-numeric: tabular-nums }
.verdict { margin: 0; font-size: 0.875rem }
.load > .verdict { grid-area: 1 / 3; align-self: center; padding-block: 0.75rem }
.legend { margin-top: 0.5rem; color: var(--muted-foreground); font-size: 0.8125rem }

.axis, .track { position: relative; direction: ltr }
.axis { height: 1.25rem; color: var(--muted-foreground); font-size: 0.75rem }
.axis > span { position: absolute; display: flex; justify-content: center }
.axis > span::after { content: attr(data-degree) }
.track { border-inline: 1px solid var(--border) }
.track > span { position: absolute }
.band { inset-block: -1px 0; background: color-mix(in srgb, var(--primary) 13%, transparent); border-inline: 1px dashed var(--primary) }
.bar { top: calc(50% - 0.4375rem); height: 0.875rem; border-radius: 0.25rem; background: var(--climate) }
.preview { inset-block: -1px 0; background: color-mix(in srgb, var(--primary) 22%, transparent) }

/* The dispatcher's lists */
.shipper { color: var(--muted-foreground); font-size: 0.875rem; text-decoration: none; overflow-wrap: anywhere }
.shipper:hover { text-decoration: underline }
.accept { background: color-mix(in srgb, var(--primary) 16%, var(--card)); color: var(--primary-text); font-weight: 600 }
.verdict p { display: flex; align-items: center; gap: 0.375rem; margin: 0 }
.verdict p.warning { font-weight: 600 }
.shut-out { margin: 0; padding-inline-start: 1.375rem; list-style: none; overflow-wrap: anywhere }
.shut-out li { margin: 0 }
.shut-out + .link { margin-inline-start: 1.375rem }
.suggestion { margin-top: 2rem; display: flex; flex-wrap: wrap; align-items: center; gap: 0.75rem; padding: 0.875rem 1rem; border-radius: var(--radius); background: color-mix(in srgb, var(--primary) 10%, var(--card)) }
.suggestion h2 { display: flex; align-items: center; gap: 0.5rem }
.suggestion ul { display: flex; flex-wrap: wrap; gap: 0.375rem; max-width: none; margin: 0.5rem 0; padding: 0; list-style: none }
.suggestion li { margin: 0; padding: 0.125rem 0.5rem; border-radius: var(--radius); background: var(--card) }
.suggestion svg { color: var(--primary-text) }
.suggestion > div { flex: 1 1 14rem; min-width: 0; overflow-wrap: anywhere }
.suggestion :is(h2, p) { margin: 0 }
.load > *, .bar { transition: opacity 120ms }
.dimmed > :not(.track), .dimmed .bar, :is(#blocked, #held, #closed) .bar { opacity: 0.45 }

@media (max-width: 64rem) {
  .load-heading, .load { grid-template-columns: minmax(0, 1fr) }
  .load-heading { row-gap: 0.5rem }
  .load .about { padding-bottom: 0.5rem }
  .track { height: 1.75rem; border: 1px solid var(--border); border-radius: 0.25rem }
  .load > .verdict { grid-area: auto; padding-block: 0.5rem 0 }
  .deal { grid-area: auto; order: 1; display: flex; align-items: center; justify-content: space-between }
}

/* The welcome screen */
.welcome { display: grid; grid-template-columns: repeat(auto-fit, minmax(min(22rem, 100%), 1fr)); align-content: center; align-items: center; gap: 2rem 4rem; max-width: 64rem; min-height: 100dvh; margin-inline: auto; padding: 2rem 1.25rem }
.welcome h1 { font-size: clamp(2rem, 5vw, 2.75rem); line-height: 1.1 }
.welcome .muted { font-size: 1.0625rem }
.kicker { display: flex; align-items: center; gap: 0.5rem; color: var(--primary-text); font-weight: 600 }
.example { display: grid; grid-template-columns: auto 1fr; align-items: center; column-gap: 1rem; margin: 0.5rem 0 0 }
.example .track { height: 2.25rem; border: 0 }
.example .band { inset-block: 0 }
.example figcaption { grid-column: 1 / -1; margin-top: 0.75rem }
