// A slow host costs nobody their turn, and a late player can't stall with junk.
import tasks
import test_tabs { css }
import server/scenarios { becomes_true, kill, start, wait }
import ./disputes
import ./friends { Friends, playing, refusal, seen_by }
import ./main { play }
import ./turns

with scenarios

// Bo has just put BANT forward, which would make only Cy warmer.
fn over_bant() -> Friends {
  friends = playing()
  friends.climb(["BOLD", "BALD", "BAND", "BANT"])
  friends
}

test "nobody can skip a turn while its word is waiting" {
  play(() => {
    friends = over_bant()
    wait(2m)
    for rival in [copy friends.cy, copy friends.ann] {
      expect refusal(rival, Server.turns.skip(friends.id, 1)) == "BANT is waiting for a ruling."
    }

    expect friends.whose_turn() == 1
  })
}

test "a player whose time is up can play a listed word, but can't put another forward" {
  is_skipped = each(true, false)
  play(() => {
    friends = playing()
    Friends { id, ann, bo, .. } = friends
    wait(2m)
    expect refusal(bo, Server.turns.move(id, "COLD", "COLX"))
      == "COLX isn't in our list, and your time is up, so it's too late for a ruling."
    if is_skipped {
      ann.send(Server.turns.skip(id, 1))
    } else {
      bo.send(Server.turns.move(id, "COLD", "CORD"))
    }

    expect friends.whose_turn() == 2
  })
}

test "a word that lapses gives no clue, and leaves its player the turn but no second try" {
  play(() => {
    friends = over_bant()
    Friends { id, ann, bo, cy } = friends
    lapsing = Server.disputes.let_lapse(id, "BANT")
    wait(119s)
    for player in [copy ann, copy bo, copy cy] {
      expect refusal(player, lapsing) == "There's still time for a ruling."
    }

    wait(1s)
    expect refusal(cy, Server.disputes.let_lapse(id, "BANX")).contains("no longer waiting")
    cy.send(lapsing)
    game = seen_by(cy, id)
    expect game.rungs.map(rung => rung.word) == ["BOLD", "BALD", "BAND"]
    expect game.remarks.map(remark => (remark.seat, remark.event)) == [(1, :lapsed("BANT"))]
    expect refusal(ann, Server.disputes.allow(id, "BANT")).contains("no longer waiting")

    kill()
    start([])
    expect refusal(cy, Server.turns.skip(id, 1)) == "They still have time."
    for word in ["BANT", "BANX"] {
      expect refusal(bo, Server.turns.move(id, "BAND", word))
        == "{word} isn't in our list, and you've already had a word lapse this turn."
    }

    friends.climb(["BANK", "BANT"])
    ann.send(Server.disputes.allow(id, "BANT"))
    expect seen_by(cy, id).rungs.last()?.shifts == some([:same, :same, :warmer])
  })
}

test "any player may let the host's own word lapse, and none may skip her" {
  seat = each(0, 1, 2)
  play(() => {
    friends = playing()
    Friends { id, ann, bo, cy } = friends
    friends.climb(["BOLD", "BALD", "BALX"])
    wait(2m)
    for rival in [copy bo, copy cy] {
      expect refusal(rival, Server.turns.skip(id, 0)) == "BALX is waiting for a ruling."
    }

    [ann, bo, cy][seat].send(Server.disputes.let_lapse(id, "BALX"))
    expect friends.whose_turn() == 0
  })
}

test "a player can pass at a dead end after a lapse, even once their time is up again" {
  play(() => {
    friends = playing(start: "ENVY")
    Friends { id, bo, .. } = friends
    friends.climb(["ENXY"])
    wait(2m)
    bo.send(Server.disputes.let_lapse(id, "ENXY"))
    wait(each(0s, 2m))
    bo.send(Server.turns.pass(id, "ENVY"))
    expect friends.whose_turn() == 2
  })
}

test "of a late ruling and two lapses that cross, one happens" {
  play(() => {
    Friends { id, ann, bo, cy } = over_bant()
    wait(2m)
    replies = simulate(only: [], () => {
      tasks.map_index(3, i => match i {
        0 => ann.post_call(Server.disputes.allow(id, "BANT"))
        1 => bo.post_call(Server.disputes.let_lapse(id, "BANT"))
        else => cy.post_call(Server.disputes.let_lapse(id, "BANT"))
      })
    })

    expect replies.count(reply => reply.contains("no longer waiting")) == 2
    game = seen_by(bo, id)
    expect game.remarks.size == 1
    expect game.rungs.size == (if replies[0].status() == 200 { 4 } else { 3 })
  })
}

// ## Through the page

test "once a disputed turn is late, everyone is offered a lapse and nobody a skip" with test_tabs {
  play(() => {
    Friends { id, ann, bo, cy } = over_bant()
    address = "/games/{id}"
    (host, mover, rival) = (ann.open_tab(address), bo.open_tab(address), cy.open_tab(address))
    wait(115s)
    expect not rival.is_visible("Let it lapse")
    wait(6s)
    expect rival.is_visible("Time is up, and BANT has had no ruling.")
    expect host.texts(css(".stage button")) == ["Let it lapse", "Allow BANT", "Reject it"]
    expect mover.texts(css(".stage button")) == ["Let it lapse", "Take it back"]
    expect rival.texts(css(".stage button")) == ["Let it lapse", "It's a word", "I object"]
    rival.click("Let it lapse")
    expect rival.is_visible("Bo's turn") and rival.is_visible("2:00 left")
    expect becomes_true(2s, () => mover.is_visible("Your turn"))
    expect mover.texts(css(".ladder li"))[..2]
      == ["BANT got no ruling in time.", "3 B A N D Ann Cy got warmer"]
  })
}

test "a late turn can be skipped once its word is taken back" with test_tabs {
  play(() => {
    Friends { id, ann, bo, .. } = over_bant()
    wait(2m)
    host = ann.open_tab("/games/{id}")
    bo.send(Server.disputes.take_back(id, "BANT"))
    expect becomes_true(2s, () => host.is_visible("Skip their turn"))
  })
}

const listed_only = "You can put no more words to the host this turn. You can still play a listed word, or pass at a dead end."

test "a player is told to keep to the list, after a lapse or once their time is up" with test_tabs {
  is_lapsed = each(true, false)
  play(() => {
    friends = playing()
    tab = friends.bo.open_tab("/games/{friends.id}")
    tab.click("X")
    expect tab.is_enabled("Play XOLD") and not tab.is_visible(listed_only)
    if is_lapsed { tab.click("Play XOLD") }
    wait(121s)
    if is_lapsed {
      tab.click("Let it lapse")
      expect tab.is_visible("2:00 left")
      tab.click("X")
    }

    expect tab.is_visible(listed_only) and tab.is_disabled("Play XOLD")
    expect tab.is_visible("XOLD isn't in our list, so you can't play it this turn.")
    tab.click("B")
    tab.click("Play BOLD")

    // His next turn is an ordinary one.
    friends.climb(["BALD", "BAND"])
    expect becomes_true(2s, () => tab.is_visible("Your turn")) and not tab.is_visible(listed_only)
  })
}

test "a late player at a dead end is offered a pass, and not a try on the host" with test_tabs {
  play(() => {
    Friends { id, bo, .. } = playing(start: "ENVY")
    tab = bo.open_tab("/games/{id}")
    expect tab.is_visible("Our list has no way on from ENVY. Try a word on the host, or pass.")
    wait(121s)
    expect tab.is_visible("Our list has no way on from ENVY.") and tab.is_visible(listed_only)
    tab.click("Pass")
    expect tab.is_visible("Cy's turn")
  })
}
