@import "stet/look";

/* The build works out the page's colors from this one. `stet doc PAGE-PARTS.look` has the other settings, and the classes. */
@palette { color: #0b6aa8; gray: cool }

.sign-in { width: 100%; max-width: 24rem; margin-inline: auto }
.signed-out { visibility: hidden }
.sign-in-again { width: 26rem; border: 0; background: none; box-shadow: none }
.sign-in-again[open] { display: grid; gap: 1rem }
.sign-in-again > .row { order: -1 }
.sign-in-again::backdrop { background: var(--background) }
fieldset[name=code] { display: contents }

.account { display: flex; align-items: center; gap: 0.5rem; color: inherit; text-decoration: none }
.short-form { max-width: 30rem }
.note { max-width: 65ch; white-space: pre-line; overflow-wrap: anywhere }
h1 { overflow-wrap: anywhere }

/* Forms */
.form-dialog { width: 36rem }
.form-dialog fieldset { display: grid; gap: 0.5rem; margin: 0; padding: 0; border: 0 }
.form-dialog legend { margin-bottom: 0.375rem; padding: 0; font-weight: 600 }
.fields { display: grid; grid-template-columns: repeat(auto-fit, minmax(min(13rem, 100%), 1fr)); gap: 0.75rem 1rem }
fieldset .fields { grid-template-columns: 1fr 1fr }
.presets { --gap: 0.375rem }
.choices { gap: 0.25rem 1.25rem }

/* Gauges. A range's color goes from deep blue, through teal, to green as it gets warmer. */
.frozen { --climate: light-dark(#4257c9, #8c9cf5) }
.chilled { --climate: light-dark(#0b86b8, #4fc0ea) }
.cool { --climate: light-dark(#2c8f68, #5fcb9f) }
.any-climate { --climate: light-dark(#7d93a8, #7d93a8) }

.gauge { display: inline-grid; gap: 0.25rem; justify-items: start; text-align: start }
.gauge .thermometer { width: 8rem }
.thermometer { position: relative; display: block; height: 0.5rem; border-radius: 1rem; background: var(--border) }
.thermometer > span { position: absolute; inset-block: 0; min-width: 4px; border-radius: inherit; background: var(--climate) }

.floor { display: grid; grid-template-rows: 1fr 1fr; grid-auto-flow: column; grid-auto-columns: minmax(2px, var(--pallet, 0.5rem)); gap: 2px }
.floor > span { height: calc(var(--pallet, 0.5rem) * 0.7); border-radius: 2px; box-shadow: inset 0 0 0 1px var(--input) }
.floor > .taken { background: var(--primary); box-shadow: none }
.gauge .floor { max-width: 9rem }
.summary { --pallet: 1.125rem }
.summary .thermometer { margin-top: 0.5rem; height: 0.75rem }
.summary .floor { margin-top: 0.25rem }
