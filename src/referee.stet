// The changes that depend on other people's secrets. All that a player learns from one is what it
// announces in the game.
import server/private_rows
import ../share/ladder
import ../share/words { Word }
import ./access { Seated }
import ./game { Game, Guess, Seat }
import ./state { State }

// Plays a word for whoever has the turn, and saves the game.
pub fn play_word(edit db: State, game_id: Str, take game: Game, word: Word, now: Moment) {
  claim succeeds == (old game.phase is :playing(_) and (old game).may_follow(word))

  // It saves the move and nothing else, so a secret shows only in what the next claim announces.
  claim identical(db.names, old db.names)
    and identical(db.destinations, old db.destinations)
    and identical(db.guessed_words, old db.guessed_words)
  claim if succeeds {
    db.games.differs_only_at(old db.games, game_id)
      and db.games.row(game_id) is some(saved)
      and saved.is_one_move_on(old game, word, now)
  }

  // What's announced, and who wins, agree with each player's saved destination.
  claim if succeeds and db.games.row(game_id) is some(saved) {
    every seat, player in saved.players {
      saved_destination(db, game_id, player.user_id) is some(destination)
        and saved.rungs[old game.rungs.size].shifts[seat]
          == ladder.shift(old game.current_word(), word, destination)
        and saved.winners().has(seat) == (destination == word and not player.has_bowed_out)
    }
  }

  destinations = game.players.map(player => destination_of(db, game_id, player.user_id))
  game.climb(word, destinations, now)
  db.games.put(game_id, game)
}

// Spends one of a player's guesses, saves the game, and returns whether they were right.
pub fn judge_guess(edit db: State, guesser: Seated, rival: Seat, word: Word, now: Moment) -> Bool {
  // The verdict agrees with the rival's saved destination, and it's the one that's recorded.
  claim if succeeds {
    result == (saved_destination(db, guesser.id, guesser.game.players[rival].user_id) == word)
      and db.games.row(guesser.id) is some(saved)
      and saved.players[guesser.seat].guesses
        == guesser.game.players[guesser.seat].guesses + [Guess { rival, is_right: result }]
  }

  var game = guesser.game
  is_right = word == destination_of(db, guesser.id, game.players[rival].user_id)
  game.record_guess(guesser.seat, Guess { rival, is_right }, now)
  db.games.put(guesser.id, game)
  is_right
}

fn destination_of(db: State, game_id: Str, user_id: Str) -> Word {
  claim saved_destination(db, game_id, user_id) == result

  stored = db.destinations.get((game_id, user_id)) else panic("everyone picks before the start")
  stored.read(private_rows.read_as(user_id))?.word else panic("a destination is its player's")
}

pub spec fn saved_destination(db: State, game_id: Str, user_id: Str) -> Word? {
  db.destinations.row((game_id, user_id))?.read(private_rows.read_as(user_id))?.word
}
