// A game that hasn't started. This lays out its panels, each of which has a file of its own.
import router
import widgets/dialog
import ../../share/setup { max_players, min_players }
import ../../src/game_view { GameView }
import ../../src/lobby
import ./lobby_destination { DestinationPanel }
import ./lobby_players { PlayersCard }
import ./lobby_start { StartPanel }
import ./seats

pub view Lobby(game: GameView) {
  <title>"Lobby · Getting Warmer"</title>
  <main class="flow">
    <header>
      <hgroup>
        <h1>"{seats.host_name(game)}'s game"</h1>
        <p>"{game.pace.label}. {min_players} to {max_players} players."</p>
      </hgroup>
    </header>
    <div class="columns">
      <div class="card stack">
        <StartPanel game={game}/>
        <DestinationPanel game={game}/>
      </div>
      <PlayersCard game={game}/>
    </div>
    <div class="row ways-out">
      if seats.is_host(game) {
        <button class="ghost small" on.click={await call_off(game.id)}>"Call it off"</button>
      } else {
        <button class="ghost small" on.click={await leave(game.id)}>"Leave this game"</button>
      }
    </div>
  </main>
}

fn call_off(game_id: Text) {
  if await dialog.confirm("Delete this lobby?", accept: "Delete", is_destructive: true) {
    await Server.lobby.cancel(game_id)
    router.push("/")
  }
}

fn leave(game_id: Text) {
  await Server.lobby.leave(game_id)
  router.push("/")
}
