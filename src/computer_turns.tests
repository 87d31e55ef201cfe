// Computers' turns on the real server.
import tasks
import server/scenarios { becomes_true, checkpoint, kill, start, wait }
import ../share/ladder
import ../share/setup { Pace }
import ../share/word_list
import ../share/words { Word }
import ./account { joined }
import ./computer_games { add_computer, against_computers }
import ./disputes
import ./friends { refusal, seen_by }
import ./game { Dispute, Event, Guess }
import ./game_view { GameView }
import ./home
import ./lobby
import ./main { play }
import ./turns

with scenarios

fn record(game: GameView) -> List<(Size, Event)> { game.remarks.map(it => (it.seat, it.event)) }

fn named(rival: Size) -> Event { :guessed(Guess { rival, is_right: true }) }

test "computers play with no page open and through a restart, guess when they're sure, and win" {
  play(() => {
    solo = against_computers()
    wait(1s)
    expect solo.ladder() == ""
    wait(9s)
    expect solo.ladder() == "BOLD BOND"
    solo.move("BAND")
    kill()
    start([])
    wait(10s)
    expect solo.ladder() == "BOLD BOND BAND BANE MANE" and record(solo.game()) == []

    solo.climb(["CANE"])
    expect solo.ladder().ends_with("MANE CANE CAKE MAKE") and record(solo.game()) == [(2, named(1))]
    expect solo.game().players[2].guesses[0].word is none
    expect solo.game().players[1].destination is none
    solo.climb(["MADE"])
    expect solo.ladder().ends_with("MAKE MADE BADE BALE")

    solo.climb(["BALM", "WALK"])
    game = solo.game()
    expect solo.ladder().ends_with("BALE BALM BALD BALK WALK TALK")
    expect record(game) == [(2, named(1)), (1, named(0)), (2, named(0))]
    expect game.phase == :over(:named(2))
    expect game.players.filter_map(it => it.destination) == ["WARM", "BAKE", "MINT"]
    expect game.players[2].guesses.filter_map(it => it.word) == ["BAKE", "WARM"]
  })
}

test "a computer that isn't sure plays the same, whatever its rival's word is" {
  ember: Word = each("BAKE", "BARE")
  play(() => {
    solo = against_computers(ember: ember)
    solo.climb(["BAND", "MADE"])
    game = solo.game()
    expect solo.ladder() == "BOLD BOND BAND BANE MANE MADE BADE BAKE" and record(game) == []
    if ember == "BAKE" {
      expect game.phase == :over(:reached([1]))
    } else {
      expect game.phase is :playing(turn) and turn.seat == 0
    }
  })
}

test "computers pass at a dead end" {
  play(() => {
    solo = against_computers(start: "ENVY")
    solo.wait_for_computers()
    solo.ann.send(Server.turns.pass(solo.id, "ENVY"))
    expect record(solo.game()) == [(1, :passed), (2, :passed), (0, :passed)]
    expect solo.game().phase == :over(:dead_end)
  })
}

test "a lone host's unlisted word is refused at once, and bowing out ends her game" {
  play(() => {
    solo = against_computers()
    solo.wait_for_computers()
    before = solo.game()
    expect refusal(solo.ann, Server.turns.move(solo.id, "BOND", "BONX"))
      == "BONX isn't in our list, and there's no other person here to back it."
    expect solo.game() == before
    solo.ann.send(Server.turns.bow_out(solo.id))
    expect solo.game().phase == :over(:deserted)
  })
}

test "a computer has no say on a word, and plays on with the last person until they bow out" {
  play(() => {
    (ann, bo) = (joined("Ann"), joined("Bo"))
    id = ann.send(Server.lobby.create("COLD", :quick))
    bo.send(Server.lobby.join(id))
    add_computer(ann, id, "BAKE")
    ann.send(Server.lobby.pick(id, "WARM"))
    bo.send(Server.lobby.pick(id, "MINT"))
    ann.send(Server.lobby.start(id))
    bo.send(Server.turns.move(id, "COLD", "BOLD"))
    wait(5s)
    ann.send(Server.turns.move(id, "BALD", "BALX"))

    // Even once the time is up, it doesn't let the word lapse or skip anyone.
    wait(3m)
    expect seen_by(ann, id).phase is :playing(turn) and turn.dispute == Dispute { word: "BALX" }
    expect refusal(ann, Server.disputes.allow(id, "BALX")).contains("wait until a rival")
    bo.send(Server.disputes.give_opinion(id, "BALX", true))
    ann.send(Server.disputes.allow(id, "BALX"))
    ann.send(Server.turns.bow_out(id))
    wait(3m)
    bo.send(Server.turns.move(id, "BALX", "BALM"))
    wait(5s)
    expect seen_by(bo, id).rungs.map(rung => rung.seat) == [1, 2, 0, 1, 2]
    bo.send(Server.turns.bow_out(id))
    expect seen_by(bo, id).phase == :over(:deserted)
  })
}

test "a person who has bowed out can still back the host's word, so it may wait" {
  play(() => {
    (ann, bo) = (joined("Ann"), joined("Bo"))
    id = ann.send(Server.lobby.create("COLD", :quick))
    add_computer(ann, id, "BAKE")
    bo.send(Server.lobby.join(id))
    for person in [copy ann, copy bo] { person.send(Server.lobby.pick(id, "WARM")) }
    ann.send(Server.lobby.start(id))
    bo.send(Server.turns.bow_out(id))
    wait(5s)
    ann.send(Server.turns.move(id, "BOLD", "BOLX"))
    bo.send(Server.disputes.give_opinion(id, "BOLX", true))
    ann.send(Server.disputes.allow(id, "BOLX"))
  })
}

test "each turn is taken two to five seconds after it begins, at either pace" {
  set_time_limit(120s)
  pace: Pace = each(:quick, :relaxed)
  play(() => {
    ann = joined("Ann")
    id = ann.send(Server.lobby.create("COLD", pace))
    ann.send(Server.lobby.pick(id, "QUIZ"))
    for _ in 0..7 { ann.send(Server.lobby.add_computer(id)) }
    ann.send(Server.lobby.start(id))
    var timed = 0
    while seen_by(ann, id).phase is :playing(turn) {
      game = seen_by(ann, id)
      if turn.seat == 0 {
        from = ladder.current_word(game.start, game.rungs)
        match word_list.next_words(from, ladder.used_words(game.start, game.rungs)).first() {
          some(word) => ann.send(Server.turns.move(id, from, word))
          none => ann.send(Server.turns.pass(id, from))
        }
      } else {
        expect becomes_true(5s, () => seen_by(ann, id).phase != game.phase)
        expect 2s <= ann.send(Server.home.games())[0].updated - turn.began <= 5s
        timed += 1
      }
    }

    expect timed >= 4
  })
}

test "a person's guesses don't put a computer's turn off" {
  play(() => {
    solo = against_computers()
    for word in ["HEAT", "HEAP", "HEAR"] {
      wait(600ms)
      _ = solo.ann.send(Server.guesses.make(solo.id, 1, word))
    }

    wait(1s)
    expect solo.ladder() == "BOLD"
  })
}

test "however long the server was stopped, a computer acts within five seconds of its restart" {
  play(() => {
    solo = against_computers()
    solo.climb(["BAND"])
    solo.move("CANE")
    expect becomes_true(5s, () => solo.ladder().ends_with("CAKE"))
    kill()
    wait(each(0s, 1m, 48h))
    start([])
    wait(5s)
    expect solo.ladder().ends_with("CANE CAKE MAKE") and record(solo.game()) == [(2, named(1))]
  })
}

test "whatever fails, a computer guesses once and moves once" {
  set_time_limit(120s)
  play(() => {
    solo = against_computers()
    solo.climb(["BAND"])
    solo.move("CANE")
    simulate(() => wait(5s))
    wait(2m)
    expect solo.ladder().ends_with("MANE CANE CAKE MAKE") and record(solo.game()) == [(2, named(1))]
  })
}

test "a computer's move and a person's calls at that moment each take effect whole, or not at all" {
  play(() => {
    solo = against_computers()
    :playing(turn) = solo.game().phase else panic("the game has started")
    wait(turn.began + 2s - solo.ann.send(Server.turns.server_time()))
    _ = simulate(only: [], () => {
      tasks.all(
        () => solo.ann.send(Server.turns.bow_out(solo.id)),
        () => refusal(solo.ann, Server.turns.move(solo.id, "COLD", "CORD")),
      )
    })

    ended = solo.game()
    expect ended.phase == :over(:deserted) and solo.ladder() is "" | "BOLD"
    since = checkpoint()
    wait(1m)
    expect solo.game() == ended and not since.was_logged("error")
  })
}
