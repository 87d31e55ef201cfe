// The first screen has the user's games.
import ../../src/home
import ./layout { Shell }
import ./tiles { Tiles }
import ./wording

view HomeScreen() at "/" in Shell {
  live games = await Server.home.games()

  <title>"Getting Warmer"</title>
  <main class="flow">
    <header>
      <h1>"Your games"</h1>
      <a class="button primary" href="/new">"Host a game"</a>
    </header>
    <ul class="list games">
      for game in @games {
        <li>
          <Tiles word={game.word} size={:small}/>
          <a href="/games/{game.id}">{wording.listed(game.players)}</a>
        </li>
      }
    </ul>
  </main>
}
