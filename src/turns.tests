import tasks
import test_tabs { css }
import server/scenarios { becomes_true, kill, start, wait }
import ./account { joined }
import ./friends { Friends, in_lobby, playing, refusal, seen_by }
import ./main { play }
import ./game_view
import ./lobby

with scenarios

test "each move says who got warmer and who got colder" {
  play(() => {
    friends = playing(ann: "WARM", bo: "BAKE", cy: "MINT")
    friends.climb(["BOLD", "BALD", "BAND", "WAND", "WIND"])
    rungs = seen_by(friends.cy, friends.id).rungs
    expect rungs.map(rung => rung.seat) == [1, 2, 0, 1, 2]
    expect rungs[0].shifts == [:same, :warmer, :same]
    expect rungs[1].shifts == [:warmer, :warmer, :same]
    expect rungs[2].shifts == [:same, :same, :warmer]
    expect rungs[3].shifts == [:warmer, :colder, :same]
    expect rungs[4].shifts == [:colder, :colder, :warmer]
  })
}

test "a move changes exactly one letter, and never repeats a word" {
  play(() => {
    friends = playing()
    Friends { id, ann, .. } = friends
    friends.climb(["BOLD", "GOLD"])
    for word in ["GOLD", "GILT", "LODG"] {
      expect refusal(ann, Server.turns.move(id, "GOLD", word))
        == "Change exactly one letter of GOLD."
    }

    for word in ["COLD", "BOLD"] {
      expect refusal(ann, Server.turns.move(id, "GOLD", word)) == "{word} is already on the ladder."
    }

    expect refusal(ann, Server.turns.move(id, "GOLD", "GOLDS")).contains("four letters")
    expect refusal(ann, Server.turns.move(id, "BOLD", "FOLD")).contains("has moved on to GOLD")
    expect refusal(ann, Server.turns.move(id, "GOLD", "golf")) == ""
  })
}

test "nobody moves out of turn, from outside the game, or before it starts" {
  play(() => {
    Friends { id, ann, bo, cy } = playing()
    moving = Server.turns.move(id, "COLD", "BOLD")
    expect refusal(ann, moving) == "It isn't your turn."
      and refusal(cy, moving) == "It isn't your turn."
    expect refusal(joined("Di"), moving) == "You aren't in that game."
    lobby_id = bo.send(Server.lobby.create("cold", :quick))
    expect refusal(bo, Server.turns.move(lobby_id, "COLD", "BOLD"))
      == "This game hasn't started yet."
  })
}

test "whoever's word is reached wins, even by a rival's move, and every word is revealed" {
  play(() => {
    friends = playing(ann: "WARM", bo: "BAKE", cy: "WARM")
    Friends { id, bo, cy, .. } = friends
    friends.climb(["CORD", "CARD", "WARD"])
    expect seen_by(bo, id).players[0].destination is none
    friends.climb(["WARM"])
    game = seen_by(bo, id)
    expect game.phase == :over(:reached([0, 2]))
    expect game.players.filter_map(player => player.destination) == ["WARM", "BAKE", "WARM"]
    expect refusal(cy, Server.turns.move(id, "WARM", "WORM")) == "This game is over."
    expect joined("Di").send(Server.game_view.get(id)) is none
  })
}

test "of several moves that are sent at once for one turn, one is played" {
  play(() => {
    Friends { id, bo, .. } = playing()
    choices = ["BOLD", "CORD", "COLT"]
    replies = simulate(only: [], () => {
      tasks.map_index(3, i => bo.post_call(Server.turns.move(id, "COLD", choices[i])))
    })

    expect replies.count(reply => reply.contains("It isn't your turn.")) == 2
    expect seen_by(bo, id).rungs.size == 1
  })
}

test "a move is played once, and the secrets last, through a crash and a restart" {
  play(() => {
    Friends { id, bo, .. } = playing()
    same_call = bo.with_header("idempotency-key", "first-move")
    _ = simulate(() => same_call.post_call(Server.turns.move(id, "COLD", "BOLD")))
    kill()
    start([])
    same_call.send(Server.turns.move(id, "COLD", "BOLD"))
    expect seen_by(bo, id).rungs.map(rung => rung.shifts) == [[:same, :warmer, :same]]
  })
}

// ## Through the page

test "a player builds a move, and everyone's screen announces it" with test_tabs {
  play(() => {
    Friends { id, ann, bo, .. } = playing()
    (mover, rival) = (bo.open_tab("/games/{id}"), ann.open_tab("/games/{id}"))
    expect mover.title() == "Your turn · Getting Warmer" and mover.is_disabled("Play")
    expect rival.is_visible("Bo's turn") and rival.count(css(".move")) == 0

    mover.click("B")
    expect mover.is_visible("You'd get warmer, and everyone would know.")
    mover.click("Letter 3")
    mover.press("r")
    expect mover.is_visible("You'd stay as warm as you are.")
    mover.click("Play CORD")
    expect becomes_true(2s, () => rival.is_visible("Cy's turn"))
    expect rival.texts(css(".latest")) == ["Bo played CORD. You got warmer"]
    expect mover.texts(css(".latest")) == ["You played CORD. Ann got warmer"]
    expect rival.texts(css(".own-word .marked")) == ["R"]
  })
}

test "a move can be typed, rubbed out and sent from the keyboard" with test_tabs {
  play(() => {
    Friends { id, bo, .. } = playing()
    tab = bo.open_tab("/games/{id}")
    for key in ["g", "backspace"] { tab.press(key) }
    expect tab.is_disabled("Play")
    for key in ["right", "right", "r", "enter"] { tab.press(key) }
    expect tab.is_visible("You played CORD.")
  })
}

test "a player is told what a move would do to them, up to the one that wins" with test_tabs {
  play(() => {
    friends = playing(ann: "HEAT", bo: "WARM")
    friends.climb(["CORD", "CARD", "WARD"])
    tab = friends.bo.open_tab("/games/{friends.id}")
    tab.click("H")
    expect tab.is_visible("You'd get colder.")
    tab.click("Letter 4")
    tab.click("M")
    expect tab.is_visible("That's your destination!")
    tab.click("Play WARM")
    expect tab.is_visible("You win!")
  })
}

test "the ladder lists each word, its player and its announcement, newest first" with test_tabs {
  play(() => {
    friends = playing()
    friends.climb(["BOLD", "BALD", "BALL", "WALL"])
    tab = friends.cy.open_tab("/games/{friends.id}")
    expect tab.texts(css(".rung")) == [
      "4 W A L L Bo Ann got warmer Bo got colder",
      "3 B A L L Ann No change for anyone",
      "2 B A L D You Ann and Bo got warmer",
      "1 B O L D Bo Bo got warmer",
      "C O L D Ann's starting word",
    ]
    expect tab.texts(css(".rung .marked")) == ["W", "L", "A", "B"]

    tab.click("B")
    expect tab.is_visible("BALL is already on the ladder.") and tab.is_disabled("Play BALL")
    tab.click("Show me some words")
    expect tab.texts(css(".ideas button")).join(" ")
      == "CALL FALL GALL HALL MALL PALL TALL WAIL WALK WELL WILL"
    tab.click("WILL")
    expect tab.is_enabled("Play WILL")
  })
}

test "each card has its player's warmth, and only what's been given away" with test_tabs {
  play(() => {
    friends = playing(ann: "WARM", bo: "BAKE", cy: "MINT")
    friends.climb(["BOLD", "BALD", "BALL", "WALL"])
    tab = friends.cy.open_tab("/games/{friends.id}")
    expect tab.texts(css(".player h2")) == ["You", "Ann", "Bo"]
    expect tab.texts(css(".thermometer")) == ["Stone cold", "Warm", "Cool"]
    expect tab.texts(css(".has-turn h2")) == ["You"]
    expect tab.count(css(".lit")) == 3
    expect tab.texts(css(".clues")) == ["W A ? not L ? not D L", "B A ? not L ? not D L"]
    expect tab.texts(css(".clues .marked")) == ["W", "A", "A"]
    expect not tab.received_text().contains("WARM") and not tab.received_text().contains("BAKE")

    friends.climb(["WILL"])
    expect becomes_true(2s, () => tab.is_visible("The clues give away ?I??"))
  })
}

test "a move is played once, whatever the network does" with test_tabs {
  play(() => {
    Friends { id, bo, .. } = playing()
    tab = bo.open_tab("/games/{id}")
    tab.click("B")
    tab.set_network(each(:lost_request(1), :lost_reply(1), :repeat(5s)))
    tab.click("Play BOLD")
    wait(45s)
    expect seen_by(bo, id).rungs.size == 1
    expect tab.is_visible("Cy's turn") and not tab.screen().contains("isn't your turn")
  })
}
