/* A game that has started. */

.board { display: grid; gap: 1.25rem; align-items: start; grid-template-columns: minmax(0, 1fr) }

.board :is(h1, h2, p) { margin: 0 }

@media (min-width: 60rem) {
  .board { grid-template-columns: minmax(0, 1fr) 25rem; grid-template-rows: auto 1fr }
  .board > aside { grid-area: 1 / 2 / 3 }
}

/* The stage */

.stage, .move { display: grid; grid-template-columns: minmax(0, 1fr); justify-items: center; gap: 1rem; text-align: center }
.stage { padding-block: 1.5rem; outline: none }
.stage h1 { outline: none; overflow-wrap: anywhere }
.stage .trophy { width: 2.5rem; height: 2.5rem; color: var(--warm) }
.stage:is(.my-turn, .won) { border-color: var(--warm); background: linear-gradient(var(--warm-wash), var(--card) 14rem) }
.clock { --gap: .4rem; margin-top: -.6rem; color: var(--muted-foreground); font-variant-numeric: tabular-nums }
.latest { display: flex; flex-wrap: wrap; justify-content: center; align-items: center; gap: .5rem }
.latest .shifts { justify-content: center }

.move { width: 100%; gap: .75rem }
.move .tile { position: relative; grid-template-columns: 1fr; grid-auto-flow: row; place-content: center; gap: 0; cursor: pointer }
.move .tile input { position: absolute; inset: 0; width: 100%; height: 100%; margin: 0; opacity: 0; cursor: pointer }
.move .tile:has(:checked) { outline: 3px solid var(--warm); outline-offset: 2px }
.move > button { min-width: 12rem; justify-self: center }
.advice { min-height: 1.5em }

.stage > .row { justify-content: center }
.stage > p { max-width: 32rem }
.disputed .tile { border-style: dashed; border-width: 2px; border-color: var(--input) }
.opinions { justify-content: center }

.keyboard { display: grid; gap: .3rem; width: 100%; max-width: 30rem }
.keyboard > div { display: flex; justify-content: center; gap: .25rem }
.keyboard button { width: calc(10% - .225rem); min-width: 0; height: 2.6rem; padding: 0; font-weight: 650 }
.ideas { display: flex; flex-wrap: wrap; justify-content: center; gap: .35rem; max-width: 34rem }

/* The ladder */

.ladder ol { margin: 0; padding: 0; list-style: none }
.rung { display: flex; flex-wrap: wrap; align-items: center; gap: .35rem .75rem; padding-block: .5rem }
.ladder li + li { border-top: 1px solid var(--border) }
.rung .step { width: 1.5rem; color: var(--muted-foreground); text-align: end; font-variant-numeric: tabular-nums }
.rung .tile.marked { border-color: var(--foreground); background: var(--foreground); color: var(--background) }
.rung .mover { flex: 1 0 4rem; overflow-wrap: anywhere }
.rung .shifts { justify-content: end; margin-inline-start: auto }

.ladder .aside { padding-block: .5rem; padding-inline-start: 2.25rem }
.remark { display: flex; align-items: center; gap: .4rem; color: var(--muted-foreground); overflow-wrap: anywhere }
:is(.remark, .shift) svg { flex: none }
.latest .remark { flex-basis: 100%; justify-content: center; color: var(--foreground) }

.shifts { display: flex; flex-wrap: wrap; gap: .3rem }
.shift { display: inline-flex; align-items: center; gap: .25rem; padding: .15rem .55rem; border-radius: 1rem; color: var(--muted-foreground); font-size: .85rem; overflow-wrap: anywhere }
.shift.warmer { background: var(--warm-wash); color: var(--warm); font-weight: 600 }
.shift.colder { background: var(--cold-wash); color: var(--cold); font-weight: 600 }

@media (prefers-reduced-motion: no-preference) {
  .stage > .tiles .tile { animation: turn-over .35s ease-out }
}

@keyframes turn-over { from { transform: rotateX(90deg) } }
