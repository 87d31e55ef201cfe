/* Each player's card on the board. */

.board > aside { --gap: .75rem }
.player { display: grid; grid-template-columns: minmax(0, 1fr); gap: .65rem; padding: .9rem 1rem }
.player.has-turn { border-color: var(--warm) }
.player .heading { display: flex; align-items: center; gap: .6rem }
.player .heading h2 { flex: 1; min-width: 0 }
.pattern { color: var(--foreground); letter-spacing: .25em }

.suspect { align-items: start }
.guesses { display: flex; flex-wrap: wrap; align-items: center; gap: .35rem; font-size: .85rem }
.guesses:empty { display: none }
.guesses .badge { max-width: 100%; height: auto; white-space: normal; overflow-wrap: anywhere }
.guesses svg { flex: none }
.guess-dialog { width: 24rem }
.guess-dialog .tiles { --tile: min(3.6rem, 16vw); gap: .5rem }

.suspect > .clues { --tile: 3rem; gap: .5rem }
.clues > div { display: grid; align-content: start; width: var(--tile) }
.tile.unknown { border-style: dashed; border-width: 1px; border-color: var(--input); border-bottom: 0; border-end-start-radius: 0; border-end-end-radius: 0; background: none; color: var(--muted-foreground); font-weight: 400 }

/* A tray that hangs from its tile, with three letters to a row. */
.ruled-out { display: flex; flex-wrap: wrap; justify-content: center; padding-block: .1rem .2rem; border: 1px solid var(--input); border-radius: 0 0 calc(var(--tile) * .2) calc(var(--tile) * .2); background: var(--muted); font-size: calc(var(--tile) * .27); line-height: 1.3; text-align: center }
.ruled-out > span { width: 100%; color: var(--muted-foreground) }
.ruled-out > b { width: 32%; font-weight: 600 }

.thermometer { display: flex; align-items: center; gap: .5rem; flex: none; color: var(--cold); font-size: .85rem; font-weight: 600 }
.segments { display: flex; gap: 2px; overflow: hidden; border-radius: 1rem }
.segments > span { width: 1.1rem; height: .65rem; background: var(--border); transition: background .5s }
.segments > .lit { background: var(--heat) }

.heat-0 { --heat: #b8d7f7; --height: 0% }
.heat-1 { --heat: #4c9be8; --height: 25% }
.heat-2 { --heat: #f5a524; --height: 50% }
.heat-3 { --heat: #ee6a1a; --height: 75% }
.heat-4 { --heat: #d62d20; --height: 100% }
.thermometer:is(.heat-2, .heat-3, .heat-4) { color: var(--warm) }

.ways-out { justify-content: end }

/* The chart of a finished game. */

.heat-chart { display: grid; grid-template-columns: fit-content(7rem) minmax(0, 1fr); align-items: end; gap: .5rem .75rem; width: 100%; max-width: 34rem; margin-top: .5rem; text-align: start }
.heat-chart .axis { grid-column: 2; color: var(--muted-foreground) }
.bars { display: flex; align-items: end; gap: min(2px, .3%); height: 2.25rem; border-bottom: 1px solid var(--border) }
.bars > span { flex: 1; height: max(2px, var(--height)); border-radius: 3px 3px 0 0; background: var(--heat) }
