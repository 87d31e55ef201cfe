@import "stet/look";
@import "./board.css";
@import "./home.css";
@import "./players.css";

/* The build works out the page's colors from this one. */
@palette { color: #d9480f; gray: warm }

:root {
  --font-size: 15px;
  --font-heading: ui-rounded, "SF Pro Rounded", var(--font-sans);
  --warm: #b8400b;
  --warm-wash: #ffedd5;
  --cold: #1d5fbf;
  --cold-wash: #dfecfd;
  --tile-face: #fffaf2;
}

@media screen and (prefers-color-scheme: dark) {
  :root {
    --warm: #ffa94d;
    --warm-wash: #46260f;
    --cold: #8ec5ff;
    --cold-wash: #15304f;
    --tile-face: #2e2722;
  }
}

.account { display: flex; align-items: center; gap: .5rem; color: inherit; text-decoration: none }
.centered { align-items: center; justify-items: center; text-align: center }
.centered > button { align-self: center; justify-self: center }
.players > li { align-items: center; gap: .6rem }
.row.bottom { align-items: end }
:is(form, .card) > p { margin: 0 }
.name, dialog h2 { overflow-wrap: anywhere }
.unbroken { white-space: nowrap }

/* Tiles */

.tiles { --tile: 2.6rem; display: inline-flex; gap: calc(var(--tile) * .12); flex: none }
.tiles-small { --tile: 1.9rem }
.tiles-large { --tile: 3.6rem }
.tiles-huge { --tile: min(5rem, 17vw) }

.tile {
  display: grid;
  place-items: center;
  width: var(--tile);
  height: var(--tile);
  border: 1px solid var(--border);
  border-bottom-width: calc(var(--tile) * .07);
  border-radius: calc(var(--tile) * .2);
  background: var(--tile-face);
  color: var(--foreground);
  font: 750 calc(var(--tile) * .54) / 1 var(--font-heading);
}

.tile.marked { border-color: #9a3412; background: #d9480f; color: white }

label:has(.word-field) { display: grid; grid-template-columns: none; gap: .5rem }
.word-field { position: relative; display: flex; width: fit-content }
.word-field input { position: absolute; inset: 0; width: 100%; height: 100%; opacity: 0; font-size: 16px }
.word-field .tile { border-color: var(--input) }
.word-field .excess { align-self: center; margin-inline-start: .4rem; color: var(--destructive); font-weight: 750 }
.word-field .tile.marked { border-color: var(--destructive); background: none; color: var(--destructive) }

/* The tile that the next letter will go in stands in for the caret. */
.word-field:focus-within.typed-0 .tile:nth-child(1),
.word-field:focus-within.typed-1 .tile:nth-child(2),
.word-field:focus-within.typed-2 .tile:nth-child(3),
.word-field:focus-within.typed-3 .tile:nth-child(4) { outline: 2px solid var(--ring); outline-offset: 1px }

/* If it's all selected, the next letter replaces it. */
.word-field:focus-within.selected .tiles .tile { outline: 2px solid var(--ring); outline-offset: 1px }

/* Signing in */

.sign-in { width: 100%; max-width: 24rem; margin-inline: auto }
.signed-out { visibility: hidden }
.sign-in-again { width: 26rem; border: 0; background: none; box-shadow: none }
.sign-in-again[open] { display: grid; gap: 1rem }
.sign-in-again > .row { order: -1 }
.sign-in-again::backdrop { background: var(--background) }
fieldset[name=code] { display: contents }
