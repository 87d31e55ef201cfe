// Plays whole games at random on the real server, and compares each step with a plain model.
import random { Rng }
import server/scenarios { TestClient, wait }
import ../share/word_list
import ../share/words { Word }
import ./account { joined }
import ./friends { refusal, seen_by }
import ./guesses
import ./lobby
import ./main { play }
import ./turns

// These are near each other, so that a random walk among them often ends in a win.
const destinations: List<Word> = ["BARE", "BANE", "MARE", "MANE", "BARS", "BANS", "MARS"]

data Seat {
  client: TestClient,
  word: Word,
  is_out: Bool = false,
  guesses: Int = 0,
  named: List<Int> = [],
}

data Model {
  id: Text,
  seats: List<Seat>,
  ladder: List<Word> = ["COLD"],
  turn: Int = 1,
  winners: List<Int>? = none,
}

fn set_up(count: Int, edit rng: Rng) -> Model {
  seats = List.filled_by(count, seat => Seat {
    client: joined("player{seat}"),
    word: destinations[rng.below(destinations.size)],
  })

  id = seats[0].client.send(Server.lobby.create("COLD", :quick))
  for seat in seats {
    seat.client.send(Server.lobby.join(id))
    seat.client.send(Server.lobby.pick(id, seat.word))
  }

  seats[0].client.send(Server.lobby.start(id))
  Model { id, seats }
}

fn Model.next_turn(edit self) {
  loop {
    @turn = (@turn + 1) % @seats.size
    if not @seats[@turn].is_out { return }
  }
}

fn matches(a: Word, b: Word) -> Int { [0, 1, 2, 3].count(at => a[at] == b[at]) }

// Each player takes one of the moves that are best for them.
fn Model.move(edit self, edit rng: Rng) {
  from = copy @ladder[@ladder.size - 1]
  var choices =
    word_list.common_words.filter(word => matches(word, from) == 3 and not @ladder.has(word))
  rng.shuffle(edit choices)
  word = copy (choices.max_by(choice => matches(choice, @seats[@turn].word)) else return)
  @seats[@turn].client.send(Server.turns.move(@id, from, word))

  rung = copy seen_by(@seats[0].client, @id).rungs[@ladder.size - 1]
  expect rung.word == word and rung.seat == @turn
  var arrived = List<Int>()
  for at, seat in @seats {
    gain = matches(word, seat.word) - matches(from, seat.word)
    expect rung.shifts[at].name == ["colder", "same", "warmer"][gain + 1]
    if seat.word == word and not seat.is_out { arrived.push(at) }
  }

  @ladder.push(word)
  if arrived.is_empty() { @next_turn() } else { @winners = arrived }
}

fn Model.guess(edit self, at: Int, rival: Int, is_right: Bool) {
  miss = ["QUIZ", "QUIT", "QUIP", "QUID"][@seats[at].guesses]
  word: Text = if is_right { @seats[rival].word } else { miss }
  edit seat = @seats[at]
  call = Server.guesses.make(@id, rival, word)
  if seat.is_out or seat.guesses == 3 or rival == at or seat.named.has(rival) {
    expect seat.client.send(call) fails e and e.kind is :invalid
    return
  }

  expect seat.client.send(call) == is_right
  seat.guesses += 1
  if is_right { seat.named.push(rival) }
  if seat.named.size == 2 { @winners = [at] }
}

fn Model.bow_out(edit self, at: Int) {
  expect (refusal(@seats[at].client, Server.turns.bow_out(@id)) != "") == @seats[at].is_out
  @seats[at].is_out = true
  if @seats.count(seat => not seat.is_out) == 1 {
    @winners = []
  } else if @turn == at {
    @next_turn()
  }
}

fn Model.skip(edit self) {
  wait(2m)
  @seats[(@turn + 1) % @seats.size].client.send(Server.turns.skip(@id, @turn))
  @next_turn()
}

fn Model.check_seen_by(self, at: Int) {
  game = seen_by(@seats[at].client, @id)
  shown = game.players.filter_map(player => player.destination)
  winners = @winners else {
    expect game.phase is :playing(turn) and turn.seat == @turn
    expect shown == [copy @seats[at].word]
    return
  }

  expect shown == @seats.map(seat => seat.word)
  match game.phase {
    :over(:reached(arrived)) => expect arrived.map(seat => Int(seat)) == winners
    :over(:named(seat)) => expect winners == [Int(seat)]
    else => expect game.phase is :over(:deserted) and winners.is_empty()
  }
}

test "a game of any size goes as the model says" with scenarios {
  set_time_limit(120s)
  (count, seed) = (each(3, 4, 8), each(0..8))
  play(() => {
    var rng = random.stream(seed, count)
    var model = set_up(count, edit rng)
    for _ in 0..40 {
      someone = rng.below(count)
      match rng.below(10) {
        0 => model.bow_out(someone)
        1 => model.skip()
        2..=4 => model.guess(someone, rng.below(count), rng.chance(0.5))
        else => model.move(edit rng)
      }

      model.check_seen_by(rng.below(count))
      if model.winners is not none { break }
    }
  })
}
