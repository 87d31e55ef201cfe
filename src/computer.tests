// A computer's choices, with no server. Ann hosts, and her rivals are computers, unless the first
// is Bo.
import random { Rng }
import ./draws

const noon = Moment.epoch()

// `secrets` has one for each seat.
data Table { game: Game, secrets: List<Secrets> }

fn seated(start: Word, destinations: [Word], has_bo: Bool = false) -> Table {
  var game = Game("ann", start, :quick, noon)
  for seat in 1..destinations.size {
    if has_bo and seat == 1 {
      game.join("bo", noon)
    } else {
      game.add_computer("computer {seat}", noon)
    }
  }

  // This only marks them as ready.
  for seat in 0..destinations.size {
    game.accept_destination(seat, draws.destination(start, 0), noon)
  }

  game.begin(noon)
  Table { game, secrets: destinations.map(destination => Secrets { destination, guessed: [] }) }
}

fn Table.turn(self) -> Seat? {
  if @game.phase is :playing(turn) { turn.seat } else { none }
}

fn Table.choice(self) -> Action {
  seat = @turn() else panic("the game is being played")
  choose(@game, seat, @secrets[seat])
}

fn Table.act(edit self, action: Action) {
  seat = @turn() else panic("the game is being played")
  match action {
    :guess(rival, word) => {
      @secrets[seat].guessed.push(word)
      @game.record_guess(seat, Guess { rival, is_right: word == @secrets[rival].destination }, noon)
    }
    :move(word) => @game.climb(word, @secrets.map(it => it.destination), noon)
    :pass => @game.pass(seat, @game.current_word(), noon)
  }
}

// These words are played whatever the computers would choose.
fn after(start: Word, destinations: [Word], played: Str, has_bo: Bool = false) -> Table {
  var table = seated(start, destinations, has_bo: has_bo)
  for word in played.words() { table.act(:move(Word(word))) }
  table
}

const to_bade = "BOLD BOND BAND BANE MANE CANE CAKE MAKE MADE BADE"

test "it guesses a word that it's sure of, and then won't play it" {
  var table = after("COLD", ["WARM", "BAKE", "MINT"], to_bade)
  expect table.choice() == :guess(1, "BAKE")
  table.act(table.choice())
  expect table.choice() == :move("BALE")
}

test "it plays its own destination, even one that a rival shares" {
  var table = after("COLD", ["WARM", "BAKE", "BAKE"], to_bade)
  table.act(:guess(1, "BAKE"))
  expect table.choice() == :move("BAKE")
}

test "it's no longer sure of a word that missed" {
  // WARM is the one listed word that fits Ann, whose own is from an earlier release.
  var table = after("COLD", ["WAXM", "BAKE", "MINT"], "{to_bade} BALE BALM BALD BALK WALK")
  expect table.choice() == :guess(0, "WARM")
  table.act(table.choice())
  expect table.choice() == :move("TALK")
}

test "it guesses in order of joining, so the host's word comes first" {
  var table = after("COLD", ["BAKE", "BAKE", "MINT"], to_bade)
  expect table.choice() == :guess(0, "BAKE")
  table.act(table.choice())
  expect table.choice() == :guess(1, "BAKE")
}

test "it names the word of someone who has bowed out, and has no fear of playing it" {
  var table = after("COLD", ["WARM", "BAKE", "MINT"], to_bade, has_bo: true)
  table.game.bow_out(1, noon)
  expect table.choice() == :guess(1, "BAKE")
  table.act(table.choice())
  expect table.choice() == :move("BAKE")
}

test "it lets a rival win if it has no other word, and doesn't pass" {
  var table = after("BELL", ["DUTY", "MINT", "WARM"], "DELL DULL DULY")
  expect table.choice() == :guess(0, "DUTY")
  table.act(table.choice())
  expect table.choice() == :move("DUTY")
}

test "with no way to its destination it takes the first word, and at a dead end it passes" {
  expect after("AFAX", ["MINT", "MINT", "MINT"], "").choice() == :move("AFAR")
  expect after("QUIZ", ["MANE", "ENVY", "MANE"], "").choice() == :move("QUID")
  expect after("ENVY", ["WARM", "BAKE", "MINT"], "").choice() == :pass
}

// ## A plain model, from the rules' own words

fn matches(a: Word, b: Word) -> Int { [0, 1, 2, 3].count(at => a[at] == b[at]) }

// All that's announced about a word is how warm it is at each step, from none at the start.
fn Table.plainly_sure(self, seat: Seat, rival: Seat, played: [Word]) -> Word? {
  tries = @game.players[seat].guesses
  fitting = word_list.common_words.filter(word => {
    played.all(step => matches(step, word) == matches(step, @secrets[rival].destination))
      and not List
        .filled_by(tries.size, i => (tries[i], copy @secrets[seat].guessed[i]))
        .has((Guess { rival, is_right: false }, word))
  })

  if fitting.size == 1 { fitting[0] } else { none }
}

fn Table.plain_choice(self, seat: Seat) -> Action {
  played = [copy @game.start] + @game.rungs.map(rung => rung.word)
  tries = @game.players[seat].guesses
  sure = List.filled_by(@secrets.size, rival => if rival != seat {
    @plainly_sure(seat, rival, played)
  } else {
    none
  })

  for rival, found in sure {
    word = found else continue
    if tries.size < 3 and not tries.has(Guess { rival, is_right: true }) {
      return :guess(rival, word)
    }
  }

  open = word_list.common_words.filter(word => {
    not played.has(word) and not @game.remarks.any(remark => remark.event == :rejected(word))
  })

  next = open.filter(word => matches(word, played[played.size - 1]) == 3)
  if next.is_empty() { return :pass }
  destination = @secrets[seat].destination
  if next.has(destination) { return :move(destination) }
  var choices = copy next
  for rival, word in sure {
    if not @game.players[rival].has_bowed_out { choices.retain(choice => word != choice) }
  }

  if choices.is_empty() { choices = next }

  // Each ring of words is one move farther from the destination than the last.
  var ring = open.filter(word => word == destination)
  var rest = open.filter(word => word != destination)
  while not ring.is_empty() {
    if choices.first_where(word => ring.has(word)) is some(word) { return :move(word) }
    ring = rest.filter(word => ring.any(nearer => matches(word, nearer) == 3))
    rest.retain(word => not ring.has(word))
  }

  :move(choices[0])
}

// A person moves at random. Bo sometimes bows out, or has a word rejected that has since been
// listed.
fn Table.take_persons_turn(edit self, seat: Seat, edit rng: Rng) {
  word = rng.choice(@game.ways_on()) else return @act(:pass)
  match rng.below(8) {
    0 if seat != 0 => @game.bow_out(seat, noon)
    1..=3 if seat != 0 => {
      @game.open_dispute(word, noon)
      @game.reject(word, noon)
    }
    else => @act(:move(word))
  }
}

test "in whole games, every choice is the model's" {
  set_time_limit(120s)
  (count, seed) = (each(3, 4, 8), each(0..12))
  var rng = random.stream(seed, count)
  start = rng.choice(word_list.common_words) else panic("the list has words")
  destinations = List.filled_by(count, _ => draws.destination(start, rng.below(100_000)))
  var table = seated(start, destinations, has_bo: seed % 2 == 0)
  while table.turn() is some(seat) {
    if table.game.players[seat].is_person() {
      table.take_persons_turn(seat, edit rng)
    } else {
      action = table.choice()
      expect action == table.plain_choice(seat)
      table.act(action)
    }
  }
}
