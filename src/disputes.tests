import tasks
import test_tabs { css }
import server/scenarios { becomes_true, wait }
import ./friends { Friends, playing, refusal, seen_by }
import ./guesses
import ./main { play }
import ./turns

with scenarios

// Bo has put forward WOLD, which would make Ann warmer.
fn over_wold() -> Friends {
  friends = playing(ann: "WARM")
  friends.climb(["WOLD"])
  friends
}

test "an unlisted word gives no clue until the host allows it" {
  play(() => {
    Friends { id, ann, bo, cy } = over_wold()
    expect seen_by(cy, id).rungs.is_empty()
    expect refusal(bo, Server.turns.move(id, "COLD", "BOLD")).contains("Take it back first.")
    for player in [copy bo, copy cy] {
      expect refusal(player, Server.disputes.allow(id, "WOLD")) == "Only the host can do that."
      expect refusal(player, Server.disputes.reject(id, "WOLD")) == "Only the host can do that."
    }

    expect refusal(ann, Server.disputes.give_opinion(id, "WOLD", true)).contains("rule on it")
    ann.send(Server.disputes.allow(id, "WOLD"))
    game = seen_by(cy, id)
    expect game.rungs.map(rung => (rung.seat, rung.shifts)) == [(1, [:warmer, :same, :same])]
    expect game.phase is :playing(turn) and turn.seat == 2 and turn.dispute is none
  })
}

test "a rejected word leaves its player the turn, and can't be tried again" {
  play(() => {
    Friends { id, ann, bo, .. } = over_wold()
    ann.send(Server.disputes.reject(id, "WOLD"))
    expect refusal(bo, Server.turns.move(id, "COLD", "WOLD"))
      == "The host has already rejected WOLD."
    expect refusal(ann, Server.disputes.allow(id, "WOLD")).contains("no longer waiting")
    expect refusal(bo, Server.turns.move(id, "COLD", "BOLD")) == ""
  })
}

test "a ruling on a word that was taken back doesn't fall on the next one" {
  play(() => {
    Friends { id, ann, bo, cy } = over_wold()
    expect refusal(cy, Server.disputes.take_back(id, "WOLD")) == "It isn't your turn."
    bo.send(Server.disputes.take_back(id, "WOLD"))
    bo.send(Server.turns.move(id, "COLD", "XOLD"))
    expect refusal(ann, Server.disputes.allow(id, "WOLD")).contains("no longer waiting")
    expect refusal(cy, Server.disputes.give_opinion(id, "WOLD", true)).contains("no longer waiting")
  })
}

test "the host can't rule on their own word until a rival has had their say" {
  play(() => {
    friends = playing()
    Friends { id, ann, cy, .. } = friends
    friends.climb(["BOLD", "GOLD", "WOLD"])
    expect refusal(ann, Server.disputes.give_opinion(id, "WOLD", true)).contains("for your rivals")
    expect refusal(ann, Server.disputes.allow(id, "WOLD")).contains("wait until a rival")
    expect refusal(ann, Server.disputes.reject(id, "WOLD")).contains("wait until a rival")
    cy.send(Server.disputes.give_opinion(id, "WOLD", false))
    expect refusal(ann, Server.disputes.reject(id, "WOLD")) == ""
  })
}

test "the host can allow their own word only while a rival backs it" {
  play(() => {
    friends = playing()
    Friends { id, ann, bo, cy } = friends
    friends.climb(["BOLD", "BALD", "BALX"])
    bo.send(Server.disputes.give_opinion(id, "BALX", false))
    for is_in_favor in [true, false] {
      cy.send(Server.disputes.give_opinion(id, "BALX", is_in_favor))
    }

    expect refusal(ann, Server.disputes.allow(id, "BALX"))
      == "It's your own word, so you can allow it only while a rival backs it."
    cy.send(Server.disputes.give_opinion(id, "BALX", true))
    ann.send(Server.disputes.allow(id, "BALX"))
    expect seen_by(bo, id).rungs.last()?.word == "BALX"
  })
}

test "the host can't sit on a word until its turn is late, and then skip it" {
  play(() => {
    // Bo puts a word forward at once, and Cy backs it.
    friends = playing()
    Friends { id, ann, cy, .. } = friends
    friends.climb(["CORD", "CARD", "WARD", "WARK"])
    cy.send(Server.disputes.give_opinion(id, "WARK", true))
    wait(2m)
    expect refusal(ann, Server.turns.skip(id, 1)) == "WARK is waiting for a ruling."
    ann.send(Server.disputes.reject(id, "WARK"))
    expect friends.whose_turn() == 1
  })
}

test "a word waits through a guess, and can't be allowed once a guess has won" {
  play(() => {
    Friends { id, ann, cy, .. } = over_wold()
    expect cy.send(Server.guesses.make(id, 1, "BAKE"))
    expect seen_by(ann, id).phase is :playing(turn) and turn.dispute?.word == "WOLD"
    expect cy.send(Server.guesses.make(id, 0, "WARM"))
    expect refusal(ann, Server.disputes.allow(id, "WOLD")) == "This game is over."
    game = seen_by(ann, id)
    expect game.phase == :over(:named(2)) and game.start == "COLD" and game.rungs.is_empty()
  })
}

test "if a word is allowed just as it's taken back, only one of those happens" {
  play(() => {
    Friends { id, ann, bo, .. } = over_wold()
    replies = simulate(only: [], () => {
      tasks.map_index(2, i => match i {
        0 => ann.post_call(Server.disputes.allow(id, "WOLD"))
        else => bo.post_call(Server.disputes.take_back(id, "WOLD"))
      })
    })

    expect replies.count(reply => reply.contains("no longer waiting")) == 1
    expect seen_by(bo, id).rungs.size == (if replies[0].status() == 200 { 1 } else { 0 })
  })
}

test "a rival objects, the host rejects one word and allows the next" with test_tabs {
  play(() => {
    Friends { id, ann, bo, cy } = playing()
    (host, mover, rival) =
      (ann.open_tab("/games/{id}"), bo.open_tab("/games/{id}"), cy.open_tab("/games/{id}"))
    mover.click("X")
    expect mover.is_visible("XOLD isn't in our list, so the host will rule on it.")
    mover.click("Play XOLD")
    wait(2s)
    expect mover.texts(css(".stage button")) == ["Take it back"]
    expect rival.texts(css(".stage button")) == ["It's a word", "I object"]
    rival.click("It's a word")
    wait(1s)
    rival.click("I object")
    wait(2s)
    expect host.is_visible("Is XOLD a word?")
      and host.texts(css(".opinions .badge")) == ["Cy objected"]
    host.click("Reject it")

    wait(2s)
    mover.click("X")
    expect mover.is_visible("The host has already rejected XOLD.")
      and mover.is_disabled("Play XOLD")
    mover.click("W")
    mover.click("Play WOLD")
    wait(2s)
    host.click("Allow WOLD")
    expect becomes_true(2s, () => rival.is_visible("Your turn"))
    expect rival.texts(css(".ladder li"))[..3]
      == ["1 W O L D Bo Ann got warmer", "Ann allowed WOLD.", "Ann rejected XOLD."]
  })
}

test "the host may reject their own word after a rival's say, and allow it once it's backed"
    with test_tabs {
  play(() => {
    friends = playing()
    friends.climb(["BOLD", "GOLD", "WOLD"])
    host = friends.ann.open_tab("/games/{friends.id}")
    expect host.texts(css(".stage button")) == ["Take it back"]
    friends.cy.send(Server.disputes.give_opinion(friends.id, "WOLD", false))
    wait(2s)
    expect host.texts(css(".stage button")) == ["Reject it", "Take it back"]
    expect host.is_visible("It's your own word, so you can allow it only while a rival backs it.")
    friends.cy.send(Server.disputes.give_opinion(friends.id, "WOLD", true))
    wait(2s)
    expect host.texts(css(".opinions .badge")) == ["Cy backed it"]
    expect host.texts(css(".stage button")) == ["Allow WOLD", "Reject it", "Take it back"]
    host.click("Take it back")
    expect host.is_visible("Your turn")
  })
}
