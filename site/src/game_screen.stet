// A game has one address, which is its invitation, then its lobby, and then its board.
import ../../src/game_view
import ../../src/lobby
import ./board { Board }
import ./invitation { InvitationCard }
import ./layout { Shell }
import ./lobby_panels { Lobby }

view GameScreen(game_id: Text) at "/games/{game_id}" in Shell {
  live seated = await Server.game_view.get(game_id)
  live invited = await Server.lobby.invitation(game_id)

  if @seated is some(game) {
    if game.phase is :lobby { <Lobby game={game}/> } else { <Board game={game}/> }
  } else if @invited?.is_barred == true {
    <main class="flow narrow">
      <h1>"You can't join this game"</h1>
      <p>"The host removed you from this lobby. You can still join other games."</p>
      <a href="/">"Go to your games"</a>
    </main>
  } else if @invited is some(invitation) {
    <InvitationCard game_id={game_id} invitation={invitation}/>
  } else {
    <main class="flow narrow">
      <h1>"This game isn't open"</h1>
      <p>"It has started without you, or was called off, or the link is incomplete."</p>
      <a href="/">"Go to your games"</a>
    </main>
  }
}
