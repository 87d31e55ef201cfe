// The first screen has the user's games, and the form that hosts another.
import ../../share/setup { Pace }
import ../../src/home
import ../../src/lobby
import ./layout { Field, Shell }

view HomeScreen() at "/" in Shell {
  live games = await Server.home.games()

  <title>"Getting Warmer"</title>
  <main class="flow">
    <h1>"Your games"</h1>
    <ul class="list games">
      for game in @games {
        <li><span class="word">{game.word}</span>{game.players.join(", ")}</li>
      }
    </ul>
    <form class="card" on.submit={_ = await Server.lobby.create(form)}>
      <Field label="Starting word" name="start" required/>
      <select name="pace" aria-label="Pace">
        for pace in Pace.all {
          <option value={pace.name}>{pace.label}</option>
        }
      </select>
      <button class="primary">"Host a game"</button>
    </form>
  </main>
}
