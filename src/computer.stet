// How a computer plays. It's given the game as every player knows it, and its own secrets alone.
import ../share/clues
import ../share/ladder
import ../share/word_list
import ../share/words { Word }
import ./game { Game, Guess, Seat, has_no_way_on }
import ./word_graph

// `guessed` has the word of each of its guesses.
pub data Secrets { destination: Word, guessed: List<Word> }

// A guess leaves it the turn, so it then chooses again.
pub type Action = guess(rival: Seat, word: Word) | move(Word) | pass

pub fn choose(game: Game, seat: Seat, own: Secrets) -> Action {
  require seat < game.players.size

  // The rules allow whatever it chooses.
  claim match result {
    :guess(rival, word) =>
      may_guess(game, seat, rival) and agrees(word, rival, game.players[seat].guesses, own.guessed)
    :move(word) => word_list.is_listed(word) and game.may_follow(word)
    :pass => has_no_way_on(game.start, game.rungs, game.remarks)
  }

  var winning_words = List<Word>()
  for rival, player in game.players {
    if rival == seat { continue }
    word = sure_word(game, rival, game.players[seat].guesses, own.guessed) else continue
    if may_guess(game, seat, rival) { return :guess(rival, word) }
    if not player.has_bowed_out { winning_words.push(word) }
  }

  ways_on = game.ways_on()
  if ways_on.has(own.destination) { return :move(own.destination) }
  safe = ways_on.filter(word => not winning_words.has(word))
  choices = if safe.is_empty() { ways_on } else { safe }
  moves_left = moves_to(game, own.destination)
  best = choices.min_by(word => (moves_left.get(word) else Int.max_value(), word[..]))
  if best is some(word) { :move(word) } else { :pass }
}

fn may_guess(game: Game, seat: Seat, rival: Seat) -> Bool {
  require seat < game.players.size

  game.check_guess(seat, rival) catch _ { return false }
  true
}

// A rival's word, if just one listed word fits. An earlier release may have saved an unlisted one,
// so that can miss, and then no longer fits.
fn sure_word(game: Game, rival: Seat, guesses: [Guess], guessed: [Word]) -> Word? {
  claim if result is some(word) { agrees(word, rival, guesses, guessed) }

  known = clues.about(game.start, game.rungs, rival)
  fitting = word_list.common_words.filter(
    word => clues.allow(known, word) and agrees(word, rival, guesses, guessed)
  )
  if fitting.size == 1 { fitting[0] } else { none }
}

// Whether the verdict on each of its own guesses at a rival allows this to be their word.
fn agrees(word: Word, rival: Seat, guesses: [Guess], guessed: [Word]) -> Bool {
  every index, guess in guesses {
    guess.rival != rival or (word == guessed[index]) == guess.is_right
  }
}

// The fewest moves from each word that has a way to `destination`, through listed words that could
// still be played.
fn moves_to(game: Game, destination: Word) -> Map<Word, Int> {
  var closed = Set.of(ladder.used_words(game.start, game.rungs))
  for remark in game.remarks {
    if remark.event is :rejected(word) { closed.add(word) }
  }

  var moves = Map<Word, Int>(), waiting = Deque<(Word, Int)>()
  waiting.push_back((destination, 0))
  while waiting.pop_front() is some((word, count)) {
    if closed.has(word) or moves.has(word) { continue }
    moves[word] = count
    for next in word_graph.neighbors(word) { waiting.push_back((next, count + 1)) }
  }

  moves
}
