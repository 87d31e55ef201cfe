// A lobby's starting word, and the host's form for changing it.
import widgets/dialog
import ../../src/game_view { GameView }
import ../../src/lobby
import ./seats
import ./start_field { StartField }
import ./tiles { Tiles }

pub view StartPanel(game: GameView) {
  var is_changing = false

  <h2>"The ladder starts from"</h2>
  <Tiles word={game.start} size={:large}/>
  if game.previous_start is some(word) {
    <p class="muted" role="status">"{seats.host_name(game)} changed it from {word}."</p>
  }
  if seats.is_host(game) {
    <div><button on.click={@is_changing = true}>"Change the starting word"</button></div>
    if @is_changing {
      <StartDialog game={game} on.close={@is_changing = false}/>
    }
  }
}

view StartDialog(game: GameView, on.close) {
  var typed = ""

  <dialog.Dialog aria-label="A new starting word" on.close={on.close()}>
    <form
      on.submit={
        await Server.lobby.change_start(game.id, @typed)
        await on.close()
      }
    >
      <h2>"A new starting word"</h2>
      <StartField typed={edit @typed} current={game.start}/>
      if game.players.any(player => player.is_ready and not player.is_computer) {
        <p class="alert warning" role="alert">
          "If you change it, everyone will have to pick their destination again."
        </p>
      }
      <footer>
        <button type="button" on.click={on.close()}>"Cancel"</button>
        <button class="primary">"Change it"</button>
      </footer>
    </form>
  </dialog.Dialog>
}
