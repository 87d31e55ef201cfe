import tasks
import server/scenarios { kill, start, wait }
import ../share/words { Word }
import ./computer_games { against_computers }
import ./game { Event, Guess }
import ./game_view { GameView }
import ./main { play }
import ./turns

with scenarios

fn record(game: GameView) -> List<(Size, Event)> { game.remarks.map(it => (it.seat, it.event)) }

fn named(rival: Size) -> Event { :guessed(Guess { rival, is_right: true }) }

test "computers play with no page open and through a restart, guess when they're sure, and win" {
  play(() => {
    solo = against_computers()
    wait(1s)
    expect solo.ladder() == ""
    wait(9s)
    expect solo.ladder() == "BOLD BOND"
    solo.move("BAND")
    kill()
    start([])
    wait(10s)
    expect solo.ladder() == "BOLD BOND BAND BANE MANE" and record(solo.game()) == []

    solo.climb(["CANE"])
    expect solo.ladder().ends_with("MANE CANE CAKE MAKE") and record(solo.game()) == [(2, named(1))]
    expect solo.game().players[2].guesses[0].word is none
    expect solo.game().players[1].destination is none
    solo.climb(["MADE"])
    expect solo.ladder().ends_with("MAKE MADE BADE BALE")

    solo.climb(["BALM", "WALK"])
    game = solo.game()
    expect solo.ladder().ends_with("BALE BALM BALD BALK WALK TALK")
    expect record(game) == [(2, named(1)), (1, named(0)), (2, named(0))]
    expect game.phase == :over(:named(2))
    expect game.players.filter_map(it => it.destination) == ["WARM", "BAKE", "MINT"]
    expect game.players[2].guesses.filter_map(it => it.word) == ["BAKE", "WARM"]
  })
}

test "a computer that isn't sure plays the same, whatever its rival's word is" {
  ember: Word = each("BAKE", "BARE")
  play(() => {
    solo = against_computers(ember: ember)
    solo.climb(["BAND", "MADE"])
    game = solo.game()
    expect solo.ladder() == "BOLD BOND BAND BANE MANE MADE BADE BAKE" and record(game) == []
    if ember == "BAKE" {
      expect game.phase == :over(:reached([1]))
    } else {
      expect game.phase is :playing(turn) and turn.seat == 0
    }
  })
}

test "computers pass at a dead end" {
  play(() => {
    solo = against_computers(start: "ENVY")
    solo.wait_for_computers()
    solo.ann.send(Server.turns.pass(solo.id, "ENVY"))
    expect record(solo.game()) == [(1, :passed), (2, :passed), (0, :passed)]
    expect solo.game().phase == :over(:dead_end)
  })
}
