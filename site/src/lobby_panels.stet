// A game that hasn't started: the user's destination, the link to send, and who is ready.
import avatar { Avatar }
import browser
import icons { Icon }
import router
import widgets/dialog
import widgets/toasts
import ../../share/setup { host_seat, max_players, min_players }
import ../../share/word_list
import ../../share/words { Word }
import ../../src/game_view { GameView, PlayerView }
import ../../src/lobby
import ./computer_mark { ComputerMark }
import ./secret { OwnWord }
import ./seats
import ./start_field { StartField }
import ./tiles { Tiles, WordField }
import ./wording

pub view Lobby(game: GameView) {
  <title>"Lobby · Getting Warmer"</title>
  <main class="flow">
    <header>
      <hgroup>
        <h1>"{seats.host_name(game)}'s game"</h1>
        <p>"{game.pace.label}. {min_players} to {max_players} players."</p>
      </hgroup>
    </header>
    <div class="columns">
      <DestinationCard game={game}/>
      <PlayersCard game={game}/>
    </div>
    <div class="row ways-out">
      if seats.is_host(game) {
        <button class="ghost small" on.click={await call_off(game.id)}>"Call it off"</button>
      } else {
        <button class="ghost small" on.click={await leave(game.id)}>"Leave this game"</button>
      }
    </div>
  </main>
}

fn call_off(game_id: Text) {
  if await dialog.confirm("Delete this lobby?", accept: "Delete", is_destructive: true) {
    await Server.lobby.cancel(game_id)
    router.push("/")
  }
}

fn leave(game_id: Text) {
  await Server.lobby.leave(game_id)
  router.push("/")
}

view DestinationCard(game: GameView) {
  var is_changing = false
  var is_changing_start = false

  <div class="card stack">
    <h2>"The ladder starts from"</h2>
    <Tiles word={game.start} size={:large}/>
    if game.previous_start is some(word) {
      <p class="muted" role="status">"{seats.host_name(game)} changed it from {word}."</p>
    }
    if seats.is_host(game) {
      <div><button on.click={@is_changing_start = true}>"Change the starting word"</button></div>
      if @is_changing_start {
        <StartDialog game={game} on.close={@is_changing_start = false}/>
      }
    }
    <h2>"Where do you want it to go?"</h2>
    if game.previous_start is not none and not seats.me(game).is_ready {
      <p class="alert primary" role="status">
        "The starting word has changed, so pick a destination for {game.start}."
      </p>
    }
    if seats.my_word(game) is some(word) and not @is_changing {
      <OwnWord word={word}/>
      <p class="muted">"Only you can see this. It's locked when the game starts."</p>
      <div><button on.click={@is_changing = true}>"Change my word"</button></div>
    } else {
      <DestinationForm game={game} on.done={@is_changing = false}/>
    }
  </div>
}

view StartDialog(game: GameView, on.close) {
  var typed = ""

  <dialog.Dialog aria-label="A new starting word" on.close={on.close()}>
    <form
      on.submit={
        await Server.lobby.change_start(game.id, @typed)
        await on.close()
      }
    >
      <h2>"A new starting word"</h2>
      <StartField typed={edit @typed} current={game.start}/>
      if game.players.any(player => player.is_ready and not player.is_computer) {
        <p class="alert warning" role="alert">
          "If you change it, everyone will have to pick their destination again."
        </p>
      }
      <footer>
        <button type="button" on.click={on.close()}>"Cancel"</button>
        <button class="primary">"Change it"</button>
      </footer>
    </form>
  </dialog.Dialog>
}

view DestinationForm(game: GameView, on.done) {
  var typed = ""

  <form
    data-never-store=""
    on.submit={
      await Server.lobby.pick(game.id, @typed)
      await on.done()
    }
  >
    <WordField
      label="Your secret destination"
      typed={edit @typed}
      name="destination"
      marked={words.shared_positions(words.tidy(@typed), game.start)}
      autofocus
    />
    <p class="muted" role="status">{advice_on(@typed, game.start)}</p>
    <footer>
      <button class="primary">"Pick this word"</button>
      if seats.my_word(game) is not none {
        <button type="button" on.click={on.done()}>"Cancel"</button>
      }
    </footer>
  </form>
}

fn advice_on(typed: Str, start: Word) -> Text {
  rule = "No letter may be in the same position as in {start}."
  word = words.parse(typed) else return rule
  if words.warmth(word, start) > 0 { return rule }
  if not word_list.is_listed(word) {
    return "{word} isn't in our list, so it can't be your destination."
  }

  match word_list.next_words(word, []).size {
    0 => "No common word leads to {word}, so you'd probably have to win by guessing."
    count => "{word} can be reached from {count.with_noun("common word", "common words")}."
  }
}

view PlayersCard(game: GameView) {
  live holdup = what_is_missing(game)

  <div class="card stack">
    <h2>"Players"</h2>
    <ul class="list players" tabindex="-1">
      for player in game.players { <PlayerRow game={game} player={player}/> }
    </ul>
    <div class="row">
      if seats.is_host(game) {
        <button
          class.primary={@holdup is none}
          disabled={@holdup is not none}
          on.click={await Server.lobby.start(game.id)}
        >
          "Start the game"
        </button>
      }
      if game.players.size < max_players {
        <button on.click={await copy_link(game.id)}>
          <Icon name={icons.link}/>"Copy the invitation"
        </button>
        if seats.is_host(game) {
          <button on.click={await Server.lobby.add_computer(game.id)}>
            <Icon name={icons.bot}/>"Add a computer"
          </button>
        }
      }
    </div>
    <p class="muted" role="status">
      {@holdup else "Everyone is ready for {seats.host_name(game)} to start the game."}
    </p>
    if seats.is_host(game) and game.players.size < min_players {
      <p class="muted">"Or let computers fill the empty seats. They play by the same rules."</p>
    }
  </div>
}

fn what_is_missing(game: GameView) -> Text? {
  short_by = min_players - game.players.size
  if short_by > 0 {
    return "Send this page's link to at least {short_by.with_noun("more friend", "more friends")}."
  }

  choosing = game.players.filter(player => not player.is_ready).map(player => player.name)
  if choosing.is_empty() { none } else { "Waiting for {wording.listed(choosing)} to pick a word." }
}

fn copy_link(game_id: Text) {
  link = "{window.location.origin}/games/{game_id}"
  if await Clipboard.write(link) {
    toasts.show("Copied. Anyone with the link can take a seat.", kind: :success)
  } else {
    toasts.show("This browser wouldn't copy it. The link is {link}", duration: 0s)
  }
}

// A computer can be added again, but a person is barred for good.
pub fn may_remove(player: PlayerView) -> Bool {
  claim if result and not player.is_computer { dialog.confirm returned true }

  player.is_computer
    or await dialog.confirm(
      "Remove {player.name}?",
      detail: "They won't be able to rejoin this lobby.",
      accept: "Remove",
      is_destructive: true,
    )
}

view PlayerRow(game: GameView, player: PlayerView) {
  <li>
    <Avatar name={seats.avatar_name(player)}/>
    <div>
      <span class="name">{player.name}</span>
      if player.seat == host_seat { <span class="muted">" (host)"</span> }
      if player.is_computer { " " <ComputerMark/> }
    </div>
    if player.is_ready {
      <span class="badge success">"Ready"</span>
    } else {
      <span class="badge">"Choosing"</span>
    }
    if seats.is_host(game) and player.seat != game.my_seat {
      <button
        class="ghost icon small"
        aria-label="Remove {player.name}"
        on.click={if await may_remove(player) { await Server.lobby.remove(game.id, player.id) }}
      >
        <Icon name={icons.x}/>
      </button>
    }
  </li>
}
