import tasks
import test_tabs { css }
import server/scenarios { becomes_true, wait }
import ../share/setup { Pace }
import ./friends { Friends, playing, refusal, seen_by }
import ./main { play }
import ./turns
import ./disputes
import ./guesses

with scenarios

test "a rival can skip a turn only once its time is up" {
  play(() => {
    (pace, limit) = each((Pace.quick, 2m), (Pace.relaxed, 24h))
    friends = playing(pace: pace)
    Friends { id, ann, bo, cy } = friends
    wait(limit - 5s)
    expect refusal(cy, Server.turns.skip(id, 1)) == "They still have time."
    wait(5s)
    expect refusal(bo, Server.turns.skip(id, 1)) == "You can't skip your own turn."
    cy.send(Server.turns.skip(id, 1))
    expect friends.whose_turn() == 2
    expect refusal(ann, Server.turns.skip(id, 2)) == "They still have time."

    // A screen that still shows Bo's turn doesn't skip Cy's, and a late move still counts.
    wait(limit)
    expect refusal(ann, Server.turns.skip(id, 1)) == "That turn is already over."
    expect refusal(cy, Server.turns.move(id, "COLD", "BOLD")) == ""
  })
}

test "a late move and a skip that cross don't both happen" {
  play(() => {
    friends = playing()
    Friends { id, ann, bo, .. } = friends
    wait(2m)
    replies = simulate(only: [], () => {
      tasks.map_index(2, i => match i {
        0 => ann.post_call(Server.turns.skip(id, 1))
        else => bo.post_call(Server.turns.move(id, "COLD", "BOLD"))
      })
    })

    expect replies.count(reply => reply.status() == 200) == 1 and friends.whose_turn() == 2
  })
}

test "a rejected word gives its player a fresh clock, and one that's taken back doesn't" {
  play(() => {
    Friends { id, ann, bo, cy } = playing()
    bo.send(Server.turns.move(id, "COLD", "XOLD"))
    wait(2m)
    ann.send(Server.disputes.reject(id, "XOLD"))
    expect refusal(cy, Server.turns.skip(id, 1)) == "They still have time."
    bo.send(Server.turns.move(id, "COLD", "ZOLD"))
    wait(2m)
    bo.send(Server.disputes.take_back(id, "ZOLD"))
    expect refusal(cy, Server.turns.skip(id, 1)) == ""
  })
}

test "a round of skips doesn't end a game that could go on" {
  play(() => {
    friends = playing()
    for (asker, slow) in [(copy friends.ann, 1), (copy friends.ann, 2), (copy friends.bo, 0)] {
      wait(2m)
      asker.send(Server.turns.skip(friends.id, slow))
    }

    expect friends.whose_turn() == 1
  })
}

test "a player can pass only at a dead end, and nobody wins if everyone is stuck there" {
  play(() => {
    // No English word is one letter away from ENVY, so it stays a dead end as the list grows.
    friends = playing(start: "ENVZ")
    Friends { id, ann, bo, cy } = friends
    expect refusal(bo, Server.turns.pass(id, "ENVZ")).starts_with("There's still a word to play")
    friends.climb(["ENVY"])
    expect refusal(ann, Server.turns.pass(id, "ENVY")) == "It isn't your turn."
    cy.send(Server.turns.pass(id, "ENVY"))
    wait(2m)
    bo.send(Server.turns.skip(id, 0))
    expect friends.whose_turn() == 1
    bo.send(Server.turns.pass(id, "ENVY"))
    expect seen_by(bo, id).phase == :over(:dead_end)
  })
}

test "a word that the host allows at a dead end gives everyone another chance" {
  play(() => {
    friends = playing(start: "ENVY")
    Friends { id, ann, bo, cy } = friends
    bo.send(Server.turns.pass(id, "ENVY"))
    friends.climb(["ENXY"])
    ann.send(Server.disputes.allow(id, "ENXY"))
    for player in [copy ann, copy bo] { player.send(Server.turns.pass(id, "ENXY")) }
    expect friends.whose_turn() == 2
    cy.send(Server.turns.pass(id, "ENXY"))
    expect seen_by(bo, id).phase == :over(:dead_end)
  })
}

test "someone who bows out takes no turns, can't win, and sees no secrets" {
  play(() => {
    friends = playing(ann: "HEAT", bo: "WARM")
    Friends { id, bo, cy, .. } = friends
    bo.send(Server.turns.bow_out(id))
    expect refusal(bo, Server.turns.bow_out(id)) == "You've already bowed out."
    expect refusal(bo, Server.guesses.make(id, 0, "heat")) == "You've bowed out of this game."
    friends.climb(["CORD", "CARD", "WARD", "WARM"])
    game = seen_by(bo, id)
    expect game.rungs.map(rung => rung.seat) == [2, 0, 2, 0] and game.phase is :playing(_)
    expect game.players.filter_map(player => player.destination) == ["WARM"]
    expect cy.send(Server.guesses.make(id, 1, "warm"))
    cy.send(Server.turns.bow_out(id))
    expect seen_by(bo, id).phase == :over(:deserted)
  })
}

test "only the host calls a game off, and a finished game stays as it ended" {
  play(() => {
    Friends { id, ann, bo, .. } = playing()
    expect refusal(bo, Server.turns.call_off(id)) == "Only the host can do that."
    ann.send(Server.turns.call_off(id))
    expect seen_by(bo, id).phase == :over(:called_off)
    wait(2m)
    for call in [
      Server.turns.call_off(id),
      Server.turns.bow_out(id),
      Server.turns.skip(id, 1),
      Server.turns.pass(id, "COLD"),
    ] {
      expect refusal(ann, call) == "This game is over."
    }
  })
}

// ## Through the page

test "the clock counts down, and then rivals may skip the turn" with test_tabs {
  play(() => {
    Friends { id, bo, cy, .. } = playing()
    (slow, rival) = (bo.open_tab("/games/{id}"), cy.open_tab("/games/{id}"))
    expect becomes_true(31s, () => rival.is_visible("1:30 left"))
    wait(88s)
    expect not rival.is_visible("Skip their turn")
    wait(4s)
    expect slow.is_visible("Your time is up, but you can play until someone skips you.")
    rival.click("Skip their turn")
    expect rival.is_visible("Your turn") and rival.is_visible("2:00 left")
    expect becomes_true(2s, () => slow.texts(css(".aside")) == ["You ran out of time."])
  })
}

test "Pass is offered only at a dead end" with test_tabs {
  play(() => {
    friends = playing(start: "ENVZ")
    Friends { id, ann, bo, cy } = friends
    tab = bo.open_tab("/games/{id}")
    expect not tab.is_visible("Pass")
    friends.climb(["ENVY"])
    for player in [cy, ann] { player.send(Server.turns.pass(id, "ENVY")) }
    wait(2s)
    tab.click("Pass")
    expect tab.is_visible("Nobody wins") and tab.is_visible("Nobody could find a way on from ENVY.")
  })
}

test "a pass from a tab that's a round out of date is refused" with test_tabs {
  play(() => {
    friends = playing(start: "ENVY")
    Friends { id, ann, bo, cy } = friends
    stale = bo.open_tab("/games/{id}")
    stale.set_network(:offline)
    friends.climb(["ENXY"])
    ann.send(Server.disputes.allow(id, "ENXY"))
    for player in [copy cy, copy ann] { player.send(Server.turns.pass(id, "ENXY")) }
    stale.click("Pass")
    stale.set_network(:ok)
    is_told = becomes_true(20s, () => stale.screen().contains("The ladder has moved on to ENXY."))
    expect seen_by(bo, id).phase is :playing(turn) and turn.seat == 1
    expect is_told
    bo.open_tab("/games/{id}").click("Pass")
    expect seen_by(bo, id).phase == :over(:dead_end)
  })
}

test "one player bows out, and the host calls the game off" with test_tabs {
  play(() => {
    Friends { id, ann, bo, .. } = playing()
    (host, tab) = (ann.open_tab("/games/{id}"), bo.open_tab("/games/{id}"))
    expect not tab.is_visible("Call the game off")
    tab.click("Bow out")
    expect tab.has_text(css("dialog"), "if only one player is left, the game ends with no winner.")
    tab.click("Leave the race")
    expect tab.is_visible("Cy's turn") and tab.count(css(".suspect button")) == 0
    wait(2s)
    expect host.texts(css(".rival .guesses")) == ["Bowed out", "3 guesses left"]
    host.click("Call the game off")
    host.click("End it")
    expect becomes_true(2s, () => tab.is_visible("Ann called the game off."))
  })
}

test "a host who has bowed out still rules, and reaching her word wins nothing" with test_tabs {
  play(() => {
    friends = playing()
    Friends { id, ann, .. } = friends
    ann.send(Server.turns.bow_out(id))
    friends.climb(["WOLD"])
    ann.send(Server.disputes.allow(id, "WOLD"))
    friends.climb(["WORD", "WORM", "WARM"])
    tab = ann.open_tab("/games/{id}")
    expect tab.texts(css(".latest .shift")) == ["You and Bo got warmer"]
    expect tab.texts(css(".own .thermometer")) == ["Arrived"]
    expect tab.is_visible("Bo's turn") and friends.whose_turn() == 1
  })
}
