// The page. Each screen is a view with an address. To add one, write it in a file of its own and
// import that file here.
import calls { CallError }
import site
import widgets/relative_time
import ../../src/game_view { PlayerView }
import ../../src/lobby
import ./layout { Layout }
import ./account_screen
import ./game_screen
import ./home_screen
import ./lobby_players
import ./new_game_screen
import ./people_screen
import ./reset_screens
import ./welcome { Welcome }

// A device's clock may be wrong, so it's only trusted to say how long ago a game changed.
claim never uses Clock.now except [relative_time.RelativeTime]

// The page removes only the player whose removal was confirmed, however the rows have moved.
claim before Server.lobby.remove(_, player_id) {
  any player: PlayerView {
    player.id == player_id and lobby_players.may_remove(player) returned true
  }
}

const config = site.Config {}

// This takes a screen's place if there's no such address, or if a query that the screen awaits is
// refused.
view ErrorPage(error: CallError) at else in Layout {
  // If a session has just ended, the layout is already offering a sign-in.
  if error.kind is :signed_out and not Server.session_ended {
    <Welcome/>
  } else {
    <main class="flow narrow">
      <h1>{error.message}</h1>
      <a href="/">"Go to your games"</a>
    </main>
  }
}
