import test_tabs { css }
import server/scenarios { wait }
import ./account { joined, joined_as }
import ./computer_games { add_computer, against_computers }
import ./friends { playing, seen_by }
import ./guesses
import ./lobby
import ./main { play }
import ./turns

test "the record counts shared wins and wins by guessing, but no unfinished game"
    with scenarios, test_tabs {
  play(() => {
    shared = playing(ann: "WARM", cy: "WARM")
    shared.climb(["CORD", "CARD", "WARD", "WARM"])
    guessed = shared.rematch()
    for (seat, word) in [(0, "warm"), (1, "bake")] {
      expect guessed.cy.send(Server.guesses.make(guessed.id, seat, word))
    }

    deserted = guessed.rematch()
    for player in [copy deserted.ann, copy deserted.bo] {
      player.send(Server.turns.bow_out(deserted.id))
    }

    called_off = deserted.rematch()
    called_off.ann.send(Server.turns.call_off(called_off.id))
    _ = called_off.rematch()

    expect shared.cy.open_tab("/").texts(css("tbody td")).join(" ") == "Ann 3 2 1 Bo 3 2 0"
    expect not joined("Di").open_tab("/").is_visible("Head to head")
  })
}

test "computers share one row, and come back for the rematch" with scenarios, test_tabs {
  play(() => {
    solo = against_computers()
    solo.climb(["BAND", "CANE", "MADE", "BALM", "WALK"])
    expect solo.ann.open_tab("/").texts(css("tbody td")) == ["The computer", "1", "0", "1"]

    id = solo.ann.send(Server.lobby.rematch(solo.id, "BAKE", :quick))
    expect seen_by(solo.ann, id).players.map(it => (it.name, it.is_ready))
      == [("Ann", false), ("Ember", true), ("Flint", true)]
  })
}

test "a win that computers share counts once, and people's rows count as ever"
    with scenarios, test_tabs {
  play(() => {
    (ann, bo) = (joined("Ann"), joined_as("bo", "The computer"))
    id = ann.send(Server.lobby.create("COLD", :quick))
    for _ in 0..2 { add_computer(ann, id, "BAKE") }
    bo.send(Server.lobby.join(id))
    ann.send(Server.lobby.pick(id, "BAKE"))
    bo.send(Server.lobby.pick(id, "MINT"))
    ann.send(Server.lobby.start(id))
    wait(10s)
    bo.send(Server.turns.move(id, "BALD", "BALE"))
    ann.send(Server.turns.move(id, "BALE", "BAKE"))
    expect ann.open_tab("/").texts(css("tbody td")).join(" ")
      == "The computer 1 1 1 The computer 1 1 0"
    expect bo.open_tab("/").texts(css("tbody td")).join(" ") == "Ann 1 0 1 The computer 1 0 1"
  })
}
