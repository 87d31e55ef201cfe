// Who is in a lobby and who is ready, with the buttons that invite, add, remove and start.
import avatar { Avatar }
import browser
import icons { Icon }
import widgets/dialog
import widgets/toasts
import ../../share/setup { host_seat, max_players, min_players }
import ../../src/game_view { GameView, PlayerView }
import ../../src/lobby
import ./computer_mark { ComputerMark }
import ./seats
import ./wording

pub view PlayersCard(game: GameView) {
  live holdup = what_is_missing(game)

  <div class="card stack">
    <h2>"Players"</h2>
    <ul class="list players" tabindex="-1">
      for player in game.players { <PlayerRow game={game} player={player}/> }
    </ul>
    <div class="row">
      if seats.is_host(game) {
        <button
          class.primary={@holdup is none}
          disabled={@holdup is not none}
          on.click={await Server.lobby.start(game.id)}
        >
          "Start the game"
        </button>
      }
      if game.players.size < max_players {
        <button on.click={await copy_link(game.id)}>
          <Icon name={icons.link}/>"Copy the invitation"
        </button>
        if seats.is_host(game) {
          <button on.click={await Server.lobby.add_computer(game.id)}>
            <Icon name={icons.bot}/>"Add a computer"
          </button>
        }
      }
    </div>
    <p class="muted" role="status">
      {@holdup else "Everyone is ready for {seats.host_name(game)} to start the game."}
    </p>
    if seats.is_host(game) and game.players.size < min_players {
      <p class="muted">"Or let computers fill the empty seats. They play by the same rules."</p>
    }
  </div>
}

fn what_is_missing(game: GameView) -> Text? {
  short_by = min_players - game.players.size
  if short_by > 0 {
    return "Send this page's link to at least {short_by.with_noun("more friend", "more friends")}."
  }

  choosing = game.players.filter(player => not player.is_ready).map(player => player.name)
  if choosing.is_empty() { none } else { "Waiting for {wording.listed(choosing)} to pick a word." }
}

fn copy_link(game_id: Text) {
  link = "{window.location.origin}/games/{game_id}"
  if await Clipboard.write(link) {
    toasts.show("Copied. Anyone with the link can take a seat.", kind: :success)
  } else {
    toasts.show("This browser wouldn't copy it. The link is {link}", duration: 0s)
  }
}

// A computer can be added again, but a person is barred for good.
pub fn may_remove(player: PlayerView) -> Bool {
  claim if result and not player.is_computer { dialog.confirm returned true }

  player.is_computer
    or await dialog.confirm(
      "Remove {player.name}?",
      detail: "They won't be able to rejoin this lobby.",
      accept: "Remove",
      is_destructive: true,
    )
}

view PlayerRow(game: GameView, player: PlayerView) {
  <li>
    <Avatar name={seats.avatar_name(player)}/>
    <div>
      <span class="name">{player.name}</span>
      if player.seat == host_seat { <span class="muted">" (host)"</span> }
      if player.is_computer { " " <ComputerMark/> }
    </div>
    if player.is_ready {
      <span class="badge success">"Ready"</span>
    } else {
      <span class="badge">"Choosing"</span>
    }
    if seats.is_host(game) and player.seat != game.my_seat {
      <button
        class="ghost icon small"
        aria-label="Remove {player.name}"
        on.click={if await may_remove(player) { await Server.lobby.remove(game.id, player.id) }}
      >
        <Icon name={icons.x}/>
      </button>
    }
  </li>
}
