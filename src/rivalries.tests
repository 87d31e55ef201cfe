import test_tabs { css }
import server/scenarios
import ./account { joined }
import ./friends { playing }
import ./guesses
import ./main { play }
import ./turns

test "the record counts shared wins and wins by guessing, but no unfinished game"
    with scenarios, test_tabs {
  play(() => {
    shared = playing(ann: "WARM", cy: "WARM")
    shared.climb(["CORD", "CARD", "WARD", "WARM"])
    guessed = shared.rematch()
    for (seat, word) in [(0, "warm"), (1, "bake")] {
      expect guessed.cy.send(Server.guesses.make(guessed.id, seat, word))
    }

    deserted = guessed.rematch()
    for player in [copy deserted.ann, copy deserted.bo] {
      player.send(Server.turns.bow_out(deserted.id))
    }

    called_off = deserted.rematch()
    called_off.ann.send(Server.turns.call_off(called_off.id))
    _ = called_off.rematch()

    expect shared.cy.open_tab("/").texts(css("tbody td")).join(" ") == "Ann 3 2 1 Bo 3 2 0"
    expect not joined("Di").open_tab("/").is_visible("Head to head")
  })
}
