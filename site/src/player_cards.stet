// A card for each player, with how warm they are and what's known of their word.
import avatar { Avatar }
import icons { Icon }
import ../../share/clues
import ../../share/setup { max_guesses }
import ../../share/words { word_size }
import ../../src/game_view { GameView, PlayerView }
import ./clue_tiles { ClueTiles }
import ./computer_mark { ComputerMark }
import ./guess_dialog { GuessDialog }
import ./secret { OwnWord }
import ./seats
import ./tiles { Tiles }
import ./ways_out { WaysOut }

pub view PlayerCards(game: GameView) {
  <aside class="stack" aria-label="Players">
    <OwnCard game={game}/>

    // The rivals are in the order that they play after the user.
    for player in game.players[game.my_seat + 1..] + game.players[..game.my_seat] {
      <RivalCard game={game} rival={player}/>
    }
    if game.phase is :playing(_) { <WaysOut game={game}/> }
  </aside>
}

view OwnCard(game: GameView) {
  live leaked = clues.pattern(seats.clues_about(game, game.my_seat))

  <div class="card player own" class.has-turn={seats.has_turn(game, game.my_seat)}>
    <CardHeading game={game} player={seats.me(game)}/>
    if seats.my_word(game) is some(word) {
      <OwnWord word={word} matched={words.shared_positions(word, seats.current_word(game))}/>
    }
    if game.phase is :playing(_) {
      <p class="muted">"The clues give away " <b class="pattern">{@leaked}</b></p>
    }
    <Guesses game={game} player={seats.me(game)}/>
  </div>
}

view RivalCard(game: GameView, rival: PlayerView) {
  var is_guessing = false

  <div class="card player rival" class.has-turn={seats.has_turn(game, rival.seat)} tabindex="-1">
    <CardHeading game={game} player={rival}/>
    if seats.known_word(game, rival) is some(word) {
      is_hidden = secret.is_covered and game.phase is :playing(_)
      <Tiles
        word={if is_hidden { "****" } else { word }}
        marked={if is_hidden { [] } else { words.shared_positions(word, seats.current_word(game)) }}
      />
    } else {
      <div class="row suspect">
        <ClueTiles game={game} seat={rival.seat}/>
        if seats.may_guess(game) {
          <button class="end" aria-label="Guess {rival.name}'s word" on.click={@is_guessing = true}>
            "Guess"
          </button>
          if @is_guessing {
            <GuessDialog game={game} rival={rival} on.close={@is_guessing = false}/>
          }
        }
      </div>
    }
    <Guesses game={game} player={rival}/>
  </div>
}

view Guesses(game: GameView, player: PlayerView) {
  live left = max_guesses - player.guesses.size
  live shows_words = game.phase is :over(_) or not secret.is_covered

  <div class="guesses">
    if player.is_computer { <ComputerMark/> }
    for index, guess in player.guesses key index {
      <span class="badge" class.success={guess.is_right}>
        <Icon name={if guess.is_right { icons.check } else { icons.x }}/>
        "{if guess.is_right { "Named" } else { "Missed" }} {seats.whose(game, guess.rival)} word"
        if guess.word is some(word) and @shows_words { ": {word}" }
      </span>
    }
    if player.has_bowed_out {
      <span class="badge">"Bowed out"</span>
    } else if game.phase is :playing(_) {
      <span class="muted">"{@left.with_noun("guess", "guesses")} left"</span>
    }
  </div>
}

view CardHeading(game: GameView, player: PlayerView) {
  <div class="heading">
    <Avatar name={seats.avatar_name(player)}/>
    <h2 class="name">{seats.you_or_name(game, player.seat)}</h2>
    <Thermometer warmth={clues.warmth(game.rungs, player.seat)}/>
  </div>
}

table warmth_name(warmth: Int) -> Str {
  0    => "Stone cold"
  1    => "Cool"
  2    => "Warm"
  3    => "Hot"
  else => "Arrived"
}

view Thermometer(warmth: Int) {
  <span class="thermometer heat-{warmth}">
    {warmth_name(warmth)}
    <span class="segments" role="img" aria-label="{warmth} of {word_size} letters match">
      for degree in 0..word_size { <span class.lit={degree < warmth}></span> }
    </span>
  </span>
}
