// A card for each player, with how warm they are and what's known of their word.
import avatar { Avatar }
import ../../share/clues { Clue }
import ../../share/words { word_size }
import ../../src/game_view { GameView, PlayerView }
import ./secret { OwnWord }
import ./seats

pub view PlayerCards(game: GameView) {
  <aside class="stack" aria-label="Players">
    <OwnCard game={game}/>
    for player in game.players if player.seat != game.my_seat {
      <RivalCard game={game} rival={player}/>
    }
  </aside>
}

view OwnCard(game: GameView) {
  live leaked = clues.pattern(seats.clues_about(game, game.my_seat))

  <div class="card player own">
    <CardHeading game={game} player={game.players[game.my_seat]}/>
    if seats.my_word(game) is some(word) {
      <OwnWord word={word} matched={words.shared_positions(word, seats.current_word(game))}/>
    }
    <p class="muted">"Your rivals know " <b class="pattern">{@leaked}</b></p>
  </div>
}

view RivalCard(game: GameView, rival: PlayerView) {
  <div class="card player rival">
    <CardHeading game={game} player={rival}/>
    <ClueTiles game={game} seat={rival.seat}/>
  </div>
}

view CardHeading(game: GameView, player: PlayerView) {
  <div class="heading">
    <Avatar name={player.name}/>
    <h2 class="name">{seats.you_or_name(game, player.seat)}</h2>
    <Thermometer warmth={clues.warmth(game.rungs, player.seat)}/>
  </div>
}

table warmth_name(warmth: Int) -> Str {
  0    => "Stone cold"
  1    => "Cool"
  2    => "Warm"
  3    => "Hot"
  else => "Arrived"
}

view Thermometer(warmth: Int) {
  <span class="thermometer heat-{warmth}">
    {warmth_name(warmth)}
    <span class="segments" role="img" aria-label="{warmth} of {word_size} letters match">
      for degree in 0..word_size { <span class.lit={degree < warmth}></span> }
    </span>
  </span>
}

// A letter that's known is on its tile, and is lit while the common word has it. Under any other
// tile are the letters that it can't be.
pub view ClueTiles(game: GameView, seat: Size) {
  live word = seats.current_word(game)

  <div class="tiles clues">
    for at, clue in seats.clues_about(game, seat) key at {
      <div>
        match clue {
          :known(letter) => <span class="tile" class.marked={@word[at] == letter}>
            "{Char(letter)}"
          </span>
          :ruled_out(letters) => {
            <span class="tile unknown">"?"</span>
            <small>"not {letters.utf8_lossy()}"</small>
          }
        }
      </div>
    }
  </div>
}
