@import "stet/look";

@palette { color: #b4432a; gray: warm }

:root {
  --font-heading: "Iowan Old Style", "Palatino Linotype", Charter, Georgia, serif;
  --font-size: 15px;
  --disc-size: 2.75rem;
  --background: light-dark(#fbf7f0, #1a1614);
}

h1 { font-size: 2rem }
h2 { font-family: var(--font-heading); font-size: 1.35rem; line-height: 1.25 }
.card :is(h2, h3, p) { margin: 0 }
h1, h2, h3, p, li, dd { overflow-wrap: anywhere }
.brand { font-family: var(--font-heading); font-size: 1.1rem }
.card > .list { margin-block: -.6rem }
.card > .list > li { align-items: center }
header > input[type=search] { max-width: 18rem }
table a { white-space: normal }
nav .badge { border-radius: 1rem; background: var(--primary); color: var(--primary-foreground) }
.stats, .board + header { margin-block-start: 1rem }
.bar-words { max-width: 12rem; overflow: hidden; text-overflow: ellipsis; white-space: nowrap }

/* On a tablet the links are still in the top bar, and need its room. */
@media (40rem <= width < 70rem) {
  .bar-words { display: none }
}

/* Signing in */
.welcome {
  display: grid;
  grid-template-columns: repeat(auto-fit, minmax(min(22rem, 100%), 1fr));
  align-items: center;
  align-content: center;
  gap: 2rem 3rem;
  max-width: 64rem;
  min-height: 100dvh;
  margin-inline: auto;
  padding: 2rem 1rem;
}

.welcome h1 { font-size: clamp(2.25rem, 6vw, 4rem); line-height: 1 }
.sign-in { width: 100%; max-width: 24rem; margin-inline: auto }
.signed-out { visibility: hidden }
.sign-in-again { width: 26rem; border: 0; background: none; box-shadow: none }
.sign-in-again[open] { display: grid; gap: 1rem }
.sign-in-again > .row { order: -1 }
.sign-in-again::backdrop { background: var(--background) }
fieldset[name=code] { display: contents }

/* A kind of kitchen is a disc in its own color. */
.stove-gas { --hue: light-dark(#1f63b5, #7db4f5) }
.stove-induction { --hue: light-dark(#7247b0, #bda0ee) }
.stove-coil { --hue: light-dark(#b0560a, #f3a95c) }
.stove-ceramic { --hue: light-dark(#b52d50, #f291a9) }
.stove-wood { --hue: light-dark(#73563a, #cfb08d) }
.beginner { --hue: light-dark(#2d7a3b, #86cf91) }

.disc {
  display: inline-grid;
  place-items: center;
  flex: none;
  width: var(--disc-size);
  height: var(--disc-size);
  border-radius: 50%;
  background: var(--hue, var(--muted-foreground));
  color: var(--card);
}

.disc > svg { width: 50%; height: 50% }

/* Forms, and choices that are drawn as tiles */
form.card { max-width: 26rem }
form.roomy { max-width: none; gap: 1.75rem }
.tiles { display: grid; grid-template-columns: repeat(auto-fit, minmax(var(--tile-width, 9rem), 1fr)); gap: .75rem; width: 100% }

.tile {
  position: relative;
  display: flex;
  flex-direction: column;
  align-items: start;
  gap: .25rem;
  padding: 1rem;
  border: 1px solid var(--border);
  border-radius: var(--radius);
  background: var(--card);
  cursor: pointer;
}

.tile > input { position: absolute; inset-block-start: 1rem; inset-inline-end: .75rem }
.tile > .disc { margin-block-end: .375rem }
.tile > .beside-button { margin-inline-end: 1.25rem }
.tile:hover { border-color: var(--primary) }
.tile:has(:checked) { border-color: var(--primary); box-shadow: 0 0 0 1px var(--primary) }
.tiles.compact { --tile-width: 6.25rem }
.tiles.compact > .tile { padding: .75rem }
.fields { --column-width: 10rem; --gap: 1rem }
.tiles > .field-error { grid-column: 1 / -1; order: 1 }

/* Places. A taken one is filled, and the rest are rings. A second disc marks a beginner. */
.places { display: flex; flex-wrap: wrap; gap: .5rem; margin: 0; padding: 0; list-style: none }
.place { position: relative; display: flex }
.place:not(.taken) > .disc { border: 2px dashed; background: var(--card); color: var(--hue) }
.place.open > .disc { border: 2px solid var(--input) }
.place.open > .disc::after { content: ""; width: 55%; height: 55%; border: 2px solid var(--border); border-radius: 50% }
.small-places { --disc-size: 1.65rem; min-width: 12.5rem; padding-block: .4rem }

.place > .disc + .disc {
  position: absolute;
  inset-block-end: -.3rem;
  inset-inline-end: -.35rem;
  width: calc(var(--disc-size) / 2);
  height: calc(var(--disc-size) / 2);
  outline: 2px solid var(--card);
}

.place.held > .disc + .disc { border: 1px solid }
.place > .disc + .disc > svg { width: 70%; height: 70% }

/* The board */
.invitation { border-color: var(--primary) }
.board-tools > input { flex: 0 1 23rem }
.board { display: grid; grid-template-columns: repeat(auto-fill, minmax(min(20rem, 100%), 1fr)); gap: 1rem }
.recipe-card { container-type: inline-size; position: relative; display: flex; flex-direction: column; gap: .75rem }
.recipe-card.needed { box-shadow: inset 0 3px 0 var(--primary) }
.recipe-card > header { display: flex; flex-wrap: nowrap; align-items: start; justify-content: space-between; gap: 1rem; margin: 0 }
.recipe-card:hover { border-color: var(--primary) }
.recipe-card a { color: inherit; text-decoration: none }
.recipe-card a::after { content: ""; position: absolute; inset: 0 }
.recipe-card > .badge { align-self: start; margin-block-start: auto }

/* A card's discs shrink until half of its places fit in a row. */
.recipe-card > .places {
  --pitch: min(3.25rem, 100cqi / var(--half));
  --disc-size: calc(var(--pitch) * 11 / 13);
  gap: calc(var(--pitch) * 2 / 13);
}

.book { color: var(--primary-text); font-size: .72rem; font-weight: 600; letter-spacing: .08em; text-transform: uppercase }
.fee { font: 600 1.5rem / 1.2 var(--font-heading); white-space: nowrap }
.facts { display: flex; flex-wrap: wrap; gap: .25rem 1rem; color: var(--muted-foreground); font-size: .85rem }
.facts > span { display: inline-flex; align-items: center; gap: .35rem }

/* A recipe */
.recipe-heading { --gap: .4rem; flex: 1 1 20rem }
.round { scroll-margin-block-start: 4.5rem }
.round-heading { margin-block-start: 1rem; padding-block-start: 1.5rem; border-block-start: 1px solid var(--border); --gap: .25rem 1.5rem }
.round-heading > * { margin: 0 }
.newer-round { display: flex; flex-wrap: wrap; align-items: center; gap: .5rem 1rem; max-width: none }
.newer-round > span { flex: 1 1 20rem }
.with-aside { display: grid; grid-template-columns: minmax(0, 1fr); gap: 1.5rem; align-items: start }
.with-aside > .stack:not(aside) { gap: 1.5rem }
.with-aside > aside > :is(button, .button) { width: 100%; min-height: 2.5rem }
.headnote { font: italic 1.15rem / 1.5 var(--font-heading); white-space: pre-line }
.recipe-sheet { display: grid; gap: 2rem; align-items: start }
.ingredients, .requirements { margin: 0; padding: 0; list-style: none }
.ingredients > li, .requirements > li { margin: 0; padding-block: .45rem; border-block-start: 1px solid var(--border) }
.method { display: grid; gap: .75rem; margin: 0; padding-inline-start: 1.5rem; list-style: decimal }
.method > li::marker { color: var(--primary-text); font-weight: 700 }
.requirements:empty { display: none }
.requirements > li { display: flex; align-items: center; gap: .5rem }
.requirements small { margin-inline-start: auto }
.requirements .met > svg { color: var(--success) }

@media (min-width: 56rem) {
  .with-aside { grid-template-columns: minmax(0, 1fr) 22rem }
  .with-aside > aside { position: sticky; inset-block-start: 4.5rem; order: 1 }
  .recipe-sheet { grid-template-columns: 2fr 3fr }
}

/* Reports and payments */
.results > h2 { margin: 0 }
.results table { table-layout: fixed }
.outcomes { display: grid; gap: .25rem; margin: 0; padding: 0; list-style: none }
.outcomes > li { align-items: baseline; margin: 0; white-space: normal }
.findings { --gap: .25rem 1rem; max-width: none }
.review h2 > a { color: inherit; text-decoration: none }
.review h2 > a:hover { text-decoration: underline }
.notes, .question, .answer { white-space: pre-line }
.exchange { display: grid; gap: .25rem; padding: .25rem .75rem; border-inline-start: 3px solid var(--warning) }
.reviews { display: grid; grid-template-columns: repeat(auto-fill, minmax(min(28rem, 100%), 1fr)); gap: 1rem; align-items: start }
.payee { display: flex; flex-direction: column }
.payee > button { margin-block-start: auto }
