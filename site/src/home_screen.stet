// The first screen has the user's games, with those that are waiting for them at the top.
import icons { Icon }
import widgets/relative_time { RelativeTime }
import ../../src/home { GameSummary, Status }
import ../../src/rivalries
import ./how_to_play { HowToPlay }
import ./layout { Shell }
import ./rivalry_table { RivalryTable }
import ./tiles { Tiles }
import ./wording

const finished_shown_at_first = 5

view HomeScreen() at "/" in Shell {
  live games = await Server.home.games()
  live record = await Server.rivalries.list()
  live to_do = @games.filter(game => needs_user(game.status))
  live waiting = @games.filter(game => not needs_user(game.status) and not is_over(game.status))
  live finished = @games.filter(game => is_over(game.status))
  var shows_all = false

  <title>
    if @to_do.is_empty() { "Getting Warmer" } else { "({@to_do.size}) Getting Warmer" }
  </title>
  <main class="flow">
    <header>
      <h1>"Your games"</h1>
      <a class="button primary" href="/new"><Icon name={icons.plus}/>"Host a game"</a>
    </header>
    <div class="home">
      <div class="stack">
        if @games.is_empty() {
          <p class="empty">
            "No games yet. Host one to play with friends or computers, or open a link that you've been sent."
          </p>
        }
        <GameList heading="Waiting for you" games={@to_do}/>
        <GameList heading="Waiting for others" games={@waiting}/>
        shown = if @shows_all {
          @finished.size
        } else {
          min(@finished.size, finished_shown_at_first)
        }
        <GameList heading="Finished" games={@finished[..shown]}/>
        if shown < @finished.size {
          <button on.click={@shows_all = true}>"Show all {@finished.size} finished games"</button>
        }
        if not @record.is_empty() { <RivalryTable rows={@record}/> }
      </div>
      <aside class="card"><HowToPlay/></aside>
    </div>
  </main>
}

fn needs_user(status: Status) -> Bool {
  status is :pick_a_word | :start_it | :your_turn | :your_ruling | :your_say
}

fn is_over(status: Status) -> Bool { status is :won | :lost_to(_) | :no_winner }

fn describe(status: Status) -> Text {
  match status {
    :pick_a_word => "Pick your destination"
    :start_it => "Everyone is ready to start"
    :in_lobby => "In the lobby"
    :your_turn => "Your turn"
    :your_ruling => "A word needs your ruling"
    :your_say => "The host's word needs your say"
    :waiting_for(name) => "{name}'s turn"
    :in_dispute => "A word is in dispute"
    :won => "You won"
    :lost_to(names) => "{wording.listed(names)} won"
    :no_winner => "Nobody won"
  }
}

view GameList(heading: Str, games: [GameSummary]) {
  if games.is_empty() { return }
  <h2>{heading}</h2>
  <ul class="games">
    for game in games { <GameRow game={game}/> }
  </ul>
}

view GameRow(game: GameSummary) {
  <li>
    <a class="card" class.urgent={needs_user(game.status)} href="/games/{game.id}">
      <Tiles word={game.word} size={:small}/>
      <div>
        <strong>{describe(game.status)}</strong>
        <small class="muted">
          if game.rivals.is_empty() {
            "Nobody has joined yet"
          } else {
            "With {wording.listed(game.rivals)}"
          }
          if game.move_count > 0 { " · {game.move_count.with_noun("move", "moves")}" }
        </small>
      </div>
      <RelativeTime at={game.updated} is_past={true} class="muted wide-only"/>
    </a>
  </li>
}
