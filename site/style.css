@import "stet/look";

/* The build works out the page's colors from this one. `stet doc PAGE-PARTS.look` has the other settings, and the classes. */
@palette { color: #1f6183; gray: warm }

.sign-in { width: 100%; max-width: 24rem; margin-inline: auto }
.signed-out { visibility: hidden }
.sign-in-again { width: 26rem; border: 0; background: none; box-shadow: none }
.sign-in-again[open] { display: grid; gap: 1rem }
.sign-in-again > .row { order: -1 }
.sign-in-again::backdrop { background: var(--background) }
fieldset[name=code] { display: contents }

:root { --font-heading: "Rockwell", "Roboto Slab", "Bitter", Georgia, serif; --radius: 6px }
main > :is(.stats, .caveat) { margin-bottom: 1rem }
form > p, .ranches article > *, .note > :where(:not(dialog)), .note > :is(header, footer) > :where(:not(dialog)), .flag > p, .taken-back > p, .version > * { margin: 0 }
hgroup, article { overflow-wrap: anywhere }
.form-dialog { width: 30rem }
.form-dialog > h2 { margin-bottom: 1rem }
.well-choice input { width: 100% }
.well-choice [role=option] { max-width: min(26rem, 100vw - 6rem); white-space: normal; overflow-wrap: anywhere }
.ranches { display: grid; gap: 1rem; grid-template-columns: repeat(auto-fill, minmax(min(19rem, 100%), 1fr)) }
.owners ul { margin: .25rem 0 0; padding-inline-start: 1.1rem }
.ranches article > footer { margin-top: auto }

/* The history is a line with a dot for each note, and a filled one for each full count. */
.history { container: history / inline-size }
.note { position: relative; display: grid; gap: .5rem; margin-inline-start: .5rem; padding: 0 0 1.5rem 1.4rem; border-inline-start: 2px solid var(--border); scroll-margin-top: calc(var(--look-bars) + 1rem) }
.note:last-child { border-color: transparent }
.note::before { content: ""; position: absolute; inset: .35rem auto auto -8px; box-sizing: border-box; width: 14px; height: 14px; border: 2px solid var(--muted-foreground); border-radius: 50%; background: var(--background) }
.note.count:not(.struck)::before { border-color: var(--primary); background: var(--primary) }
.note > :is(header, footer) { display: flex; flex-wrap: wrap; align-items: center; gap: .25rem .6rem }
.note > header > h3 { flex: none }
@container history (max-width: 30rem) {
  .note > header { display: grid; grid-template-columns: minmax(0, 1fr) auto; justify-items: start }
  .note > header > .badge.kind { grid-area: 2 / 1 / auto / -1 }
}
.moved { font-size: .9rem; overflow-wrap: anywhere }
.note-buttons { display: flex; flex: none; gap: .6rem }
.note > details { padding: 0; border: 0 }
.note summary { width: fit-content; padding: 0; font-size: .875rem; color: var(--primary-text) }
.note .depth-after { flex: none; margin-inline-start: auto; font-weight: 600; font-variant-numeric: tabular-nums }
.byline { flex: 1 1 14rem; font-size: .8125rem; color: var(--muted-foreground) }
.cutoff { max-width: none; margin-bottom: 1.5rem; padding: .5rem .75rem; border: 1px dashed var(--input); border-radius: var(--radius); font-size: .875rem; color: var(--muted-foreground) }
.version { display: grid; gap: .25rem; margin-top: .5rem; padding: .75rem; border-radius: var(--radius); background: var(--muted) }
.struck > :is(.current, .facts, .totals, .readings) { color: var(--muted-foreground); text-decoration: line-through }

.facts { margin: 0; padding-inline-start: 1.1rem; list-style: "·  " }
.facts li { margin: 0 }
.facts :is(.added, .new) { list-style: "+  " }
.facts :is(.removed, .left_out) { list-style: "−  " }
.facts ::marker { font-weight: 700 }
.facts :is(.added, .new)::marker { color: var(--success) }
.facts :is(.removed, .left_out)::marker { color: var(--destructive) }
.totals { margin: .25rem 0 0; font-size: .875rem }
.readings { display: flex; flex-wrap: wrap; gap: .25rem .5rem }
.facts:has(li) + .readings, .totals + .readings { margin-top: .5rem }
.readings > p { margin: 0; padding: .1rem .5rem; border: 1px solid var(--border); border-radius: var(--radius); font-size: .875rem }
.remarks { margin-top: .25rem; font-style: italic; white-space: pre-line }

.flag { display: grid; gap: .2rem; justify-items: start; padding: .65rem .85rem; border-inline-start: 4px solid #d98a14; border-radius: var(--radius); background: color-mix(in srgb, #f0a72b 17%, var(--background)); font-size: .9rem }
.flag.explained { border-color: var(--input); background: var(--muted) }
.flag > :is(button, .explanation) { margin-top: .3rem }
.explanation { font-style: italic }
.taken-back { padding-inline-start: .85rem; border-inline-start: 4px solid var(--border); font-size: .9rem }

/* The drawing stays in view beside the notes, where there's room. If it and its table are taller than the window, they scroll until the table's last row shows, under their heading. */
.with-drawing, .with-preview { display: grid; gap: 1.5rem 2.5rem; grid-template-columns: minmax(0, 1fr); align-items: start }
@media (min-width: 56rem) {
  .with-drawing { grid-template-columns: 22rem minmax(0, 1fr) }
  .with-preview { grid-template-columns: minmax(0, 1fr) 20rem }
}
@media screen and (min-width: 56rem) {
  .with-drawing > aside { position: sticky; bottom: 1rem; align-self: end; align-content: start; min-height: min(100%, 100dvh - 5.5rem) }
  .with-drawing > aside > :first-child { position: sticky; top: var(--look-bars); margin-block: -.4rem; padding-block: .4rem; background: var(--background) }
}
.ages { --gap: .25rem }
.ages td { padding-block: .4rem; white-space: normal }

input.short { max-width: 12rem }
.choices { display: flex; flex-flow: row wrap; gap: .5rem; padding: 0; border: 0 }
.choices label { padding: .55rem .8rem; border: 1px solid var(--border); border-radius: var(--radius) }
.choices label:has(:checked) { border-color: var(--primary); background: var(--accent) }
.pipe-row { position: relative; padding-block: .25rem; padding-inline-end: 2.25rem; display: flex; flex: 1; flex-wrap: wrap; align-items: start; gap: .5rem }
.pipe-row > div { flex: 1 1 4.25rem }
.pipe-row > label { flex: 1 1 auto }
.pipe-row input { width: 100%; min-width: 0 }
.pipe-row > button { position: absolute; inset: 1.85rem 0 auto auto }
.effect { font-weight: 600 }
