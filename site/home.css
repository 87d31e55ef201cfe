/* The first screen, for a player and for a visitor. */

.home { display: grid; grid-template-columns: minmax(0, 1fr); align-items: start; gap: 1.5rem }
.home > .stack { --gap: .6rem }
.home > .stack > h2 { margin: 0 }
.home > .stack > h2:not(:first-child) { margin-top: 1rem }

.games { display: grid; grid-template-columns: minmax(0, 1fr); gap: .5rem; margin: 0; padding: 0; list-style: none }
.games a { display: flex; flex-direction: row; align-items: center; gap: .9rem; padding: .75rem 1rem; color: inherit; text-decoration: none }
.games a:hover { border-color: var(--warm) }
.games a > div { display: grid; flex: 1; min-width: 0; overflow-wrap: anywhere }
.games time { font-size: .85rem }
.games .urgent { border-color: var(--warm); background: linear-gradient(90deg, var(--warm-wash), var(--card) 60%) }

.how-to-play h2 { margin: 0 0 .75rem }
.how-to-play ol { display: grid; gap: .75rem; margin: 0; padding-inline-start: 1.25rem }
.how-to-play p { margin: .75rem 0 0 }
.how-to-play li::marker { color: var(--warm); font-weight: 700 }
.example { display: grid; grid-template-columns: auto 1fr; align-items: center; justify-items: start; gap: .3rem .75rem; margin-top: .6rem }

.welcome { display: grid; grid-template-columns: minmax(0, 1fr); gap: 2rem 4rem; max-width: 60rem; padding-block: 3rem }
.welcome > hgroup { display: grid; justify-items: center; gap: .75rem; grid-column: 1 / -1; text-align: center }
.welcome > hgroup h1 { font-size: 2.4rem }
.welcome > hgroup p { font-size: 1.1rem }
.welcome > * { margin-block: 0; align-self: start }
.welcome hgroup .tile:nth-child(1) { border-color: #1a4f9c; background: #2b74d6 }
.welcome hgroup .tile:nth-child(2) { border-color: #5c3a94; background: #8a5cc2 }
.welcome hgroup .tile:nth-child(3) { border-color: #932a4c; background: #cc4570 }

@media (min-width: 60rem) {
  .home { grid-template-columns: minmax(0, 1fr) 25rem }
  .welcome { grid-template-columns: 24rem minmax(0, 1fr) }
}
