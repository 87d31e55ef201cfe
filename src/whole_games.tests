// Plays whole games at random on the real server, and compares each step with a plain model.
import calls { ExportCall }
import random { Rng }
import server/scenarios { TestClient, wait }
import ../share/word_list
import ../share/words { Word }
import ./account { joined }
import ./disputes
import ./friends { seen_by }
import ./game { Ending, Event, Guess }
import ./guesses
import ./lobby
import ./main { play }
import ./turns

// These are near each other, so that a random walk among them often ends in a win.
const destinations: List<Word> = ["BARE", "BANE", "MARE", "MANE", "BARS", "BANS", "MARS"]

data Seat {
  client: TestClient,
  word: Word,
  is_out: Bool = false,
  guesses: Int = 0,
  named: List<Int> = [],
  is_in_favor: Bool? = none,  // of the word that's in dispute
  is_stuck: Bool = false,
}

// Seat 0 is the host's.
data Model {
  id: Text,
  seats: List<Seat>,
  ladder: List<Word>,
  turn: Size = 1,
  is_late: Bool = false,
  has_had_lapse: Bool = false,  // in this turn
  disputed: Word? = none,
  record: List<(Size, Event)> = [],
  ending: Ending? = none,
}

fn set_up(start: Word, count: Int, edit rng: Rng) -> Model {
  seats = List.filled_by(count, seat => Seat {
    client: joined("player{seat}"),
    word: destinations[rng.below(destinations.size)],
  })

  id = seats[0].client.send(Server.lobby.create(start, :quick))
  for seat in seats {
    seat.client.send(Server.lobby.join(id))
    seat.client.send(Server.lobby.pick(id, seat.word))
  }

  seats[0].client.send(Server.lobby.start(id))
  Model { id, seats, ladder: [start] }
}

// Sends a call, which has to work just if it's fair, and returns whether it was.
fn Model.send(self, at: Size, call: ExportCall<()>, is_fair: Bool) -> Bool {
  if is_fair {
    @seats[at].client.send(call)
  } else {
    // The call has to say why. It isn't enough that `State.rules` would stop it.
    expect @seats[at].client.send(call) fails e and e.kind is :invalid | :forbidden
  }

  is_fair
}

fn Model.word(self) -> Word { @ladder[@ladder.size - 1] }

fn Model.ways_on(self) -> List<Word> {
  word_list.common_words.filter(word => matches(word, @word()) == 3 and not @ladder.has(word))
}

fn Model.drop_dispute(edit self) {
  @disputed = none
  for edit seat in @seats { seat.is_in_favor = none }
}

fn Model.next_turn(edit self) {
  @drop_dispute()
  (@is_late, @has_had_lapse) = (false, false)
  loop {
    @turn = (@turn + 1) % @seats.size
    if not @seats[@turn].is_out { return }
  }
}

fn Model.lose_turn(edit self) {
  @seats[@turn].is_stuck = @ways_on().is_empty()
  if @seats.all(seat => seat.is_out or seat.is_stuck) { @ending = :dead_end } else { @next_turn() }
}

fn matches(a: Word, b: Word) -> Int { [0, 1, 2, 3].count(at => a[at] == b[at]) }

// Each player takes one of the moves that are best for them.
fn Model.move(edit self, at: Size, edit rng: Rng) {
  var choices = @ways_on()
  rng.shuffle(edit choices)
  word = copy (choices.max_by(choice => matches(choice, @seats[at].word)) else return)
  if @send(at, Server.turns.move(@id, @word(), word), at == @turn and @disputed is none) {
    @climb(word)
  }
}

fn Model.climb(edit self, word: Word) {
  rung = copy seen_by(@seats[0].client, @id).rungs[@ladder.size - 1]
  expect rung.word == word and rung.seat == @turn
  var arrived = List<Size>()
  for at, seat in @seats {
    gain = matches(word, seat.word) - matches(@word(), seat.word)
    expect rung.shifts[at].name == ["colder", "same", "warmer"][gain + 1]
    if seat.word == word and not seat.is_out { arrived.push(at) }
  }

  @ladder.push(word)
  for edit seat in @seats { seat.is_stuck = false }
  if arrived.is_empty() { @next_turn() } else { @ending = :reached(arrived) }
}

// There are few of these words to choose from, so that one that was rejected often comes up again.
fn Model.try_unlisted(edit self, at: Size, edit rng: Rng) {
  place = rng.below(3)
  word = Word("{@word()[..place]}Q{@word()[place + 1..]}")
  if word_list.common_words.has(word) { return }
  is_new = not @ladder.has(word) and not @record.has((0, :rejected(word)))
  is_fair = at == @turn and @disputed is none and is_new and not @is_late and not @has_had_lapse
  if @send(at, Server.turns.move(@id, @word(), word), is_fair) { @disputed = word }
}

fn Model.give_opinion(edit self, at: Size, is_in_favor: Bool) {
  call = Server.disputes.give_opinion(@id, @disputed else "QQQQ", is_in_favor)
  if @send(at, call, @disputed is not none and at != @turn and at != 0) {
    @seats[at].is_in_favor = is_in_favor
  }
}

fn Model.take_back(edit self, at: Size) {
  call = Server.disputes.take_back(@id, @disputed else "QQQQ")
  if @send(at, call, @disputed is not none and at == @turn) { @drop_dispute() }
}

fn Model.rule(edit self, at: Size, allows: Bool) {
  word = copy (@disputed else "QQQQ")
  call = if allows { Server.disputes.allow(@id, word) } else { Server.disputes.reject(@id, word) }
  is_free_to = @turn != 0 or @seats.any(seat => if allows {
    seat.is_in_favor == true
  } else {
    seat.is_in_favor is not none
  })

  if not @send(at, call, @disputed is not none and at == 0 and is_free_to) { return }
  if allows {
    @record.push((0, :allowed(word)))
    @climb(word)
  } else {
    @record.push((0, :rejected(word)))
    @drop_dispute()
    @is_late = false
  }
}

fn Model.let_lapse(edit self, at: Size) {
  word = copy (@disputed else "QQQQ")
  if not @send(at, Server.disputes.let_lapse(@id, word), @disputed is not none and @is_late) {
    return
  }

  @record.push((@turn, :lapsed(word)))
  @drop_dispute()
  (@is_late, @has_had_lapse) = (false, true)
}

fn Model.guess(edit self, at: Size, rival: Size, is_right: Bool) {
  miss = ["QUIZ", "QUIT", "QUIP", "QUID"][@seats[at].guesses]
  word: Text = if is_right { @seats[rival].word } else { miss }
  edit seat = @seats[at]
  call = Server.guesses.make(@id, rival, word)
  if seat.is_out or seat.guesses == 3 or rival == at or seat.named.has(rival) {
    expect seat.client.send(call) fails e and e.kind is :invalid
    return
  }

  expect seat.client.send(call) == is_right
  seat.guesses += 1
  if is_right { seat.named.push(rival) }
  if seat.named.size == 2 { @ending = :named(at) }
  @record.push((at, :guessed(Guess { rival, is_right })))
}

fn Model.bow_out(edit self, at: Size) {
  if not @send(at, Server.turns.bow_out(@id), not @seats[at].is_out) { return }
  @record.push((at, :bowed_out))
  @seats[at].is_out = true
  if @seats.count(seat => not seat.is_out) == 1 {
    @ending = :deserted
  } else if @turn == at {
    @lose_turn()
  }
}

fn Model.pass(edit self, at: Size) {
  is_fair = at == @turn and @disputed is none and @ways_on().is_empty()
  if not @send(at, Server.turns.pass(@id, @word()), is_fair) { return }
  @record.push((at, :passed))
  @lose_turn()
}

// Nothing that a player does with their turn counts if their screen shows an earlier word.
fn Model.use_old_screen(self, edit rng: Rng) {
  if @ladder.size == 1 { return }
  seen = @ladder[rng.below(@ladder.size - 1)]
  _ = @send(@turn, Server.turns.pass(@id, seen), false)
  for word in @ways_on() + [Word("{@word()[..3]}J")] {
    _ = @send(@turn, Server.turns.move(@id, seen, word), false)
  }
}

fn Model.let_time_run_out(edit self) {
  wait(2m)
  @is_late = true
}

fn Model.skip(edit self, at: Size) {
  is_fair = @is_late and at != @turn and @disputed is none
  if not @send(at, Server.turns.skip(@id, @turn), is_fair) { return }
  @record.push((@turn, :skipped))
  @lose_turn()
}

fn Model.check_seen_by(self, at: Size) {
  game = seen_by(@seats[at].client, @id)
  expect game.rungs.map(rung => rung.word) == @ladder[1..]
  expect game.remarks.map(remark => (remark.seat, remark.event)) == @record
  shown = game.players.filter_map(player => player.destination)
  if @ending is some(ending) {
    expect game.phase == :over(ending) and shown == @seats.map(seat => seat.word)
    return
  }

  :playing(turn) = game.phase else panic("the game ended too soon")
  expect turn.seat == @turn and turn.dispute?.word == @disputed
  expect shown == [copy @seats[at].word]
  opinions = turn.dispute?.opinions else []
  for seat, player in @seats {
    expect opinions.filter(it => it.seat == seat).map(it => it.is_in_favor)
      == [player.is_in_favor].filter_map(it => it)
  }
}

test "a game of any size goes as the model says" with scenarios {
  set_time_limit(120s)
  (count, seed) = (each(3, 4, 8), each(0..8))
  play(() => {
    var rng = random.stream(seed, count)
    var model = set_up("COLD", count, edit rng)
    for _ in 0..40 {
      someone = rng.below(count)
      match rng.below(10) {
        0 => model.bow_out(someone)
        1 => {
          model.let_time_run_out()
          model.skip((model.turn + 1) % count)
        }
        2..=4 => model.guess(someone, rng.below(count), rng.chance(0.5))
        else => model.move(model.turn, edit rng)
      }

      model.check_seen_by(rng.below(count))
      if model.ending is not none { break }
    }
  })
}

// One step in four is taken by anyone at all, and so is likely to be refused.
fn Model.take_awkward_step(edit self, edit rng: Rng) {
  someone = rng.below(@seats.size)
  (mover, host) = if rng.chance(0.25) { (someone, someone) } else { (@turn, 0) }
  match rng.below(30) {
    0 => @bow_out(someone)
    1..=2 => @let_time_run_out()
    3..=5 => @skip(someone)
    6..=9 => @pass(mover)
    10..=13 => @try_unlisted(mover, edit rng)
    14..=16 => @give_opinion(someone, rng.chance(0.5))
    17 => @take_back(mover)
    18..=21 => @rule(host, rng.chance(0.4))
    22..=25 => {
      if @disputed is not none and rng.chance(0.5) { @let_time_run_out() }
      @let_lapse(someone)
    }
    26..=27 => @use_old_screen(edit rng)
    else => @move(mover, edit rng)
  }
}

// ENVY is a dead end, and ONYZ is one move from another.
test "a game of disputes, passes and dead ends goes as the model says" with scenarios {
  set_time_limit(120s)
  (start, count, seed) = (each("COLD", "ENVY", "ONYZ"), each(3, 5), each(0..5))
  play(() => {
    var rng = random.stream(seed * 256 + Int(start[0]), count)
    var model = set_up(Word(start), count, edit rng)
    for _ in 0..100 {
      model.take_awkward_step(edit rng)
      model.check_seen_by(rng.below(count))
      if model.ending is not none { break }
    }
  })
}
