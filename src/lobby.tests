import tasks
import test_tabs { css, open_tab }
import server/scenarios { anonymous, becomes_true, kill, start, wait }
import ./account { join_by_form, joined, signed_in }
import ./friends { Friends, in_lobby, playing, refusal, seen_by }
import ./main { play }
import ./game_view
import ./home

with scenarios

test "a destination is four letters, and shares no position with the starting word" {
  play(() => {
    Friends { id, bo, .. } = in_lobby()
    for word in ["CHAT", "POST", "MILK", "HEAD", "COLD"] {
      expect refusal(bo, Server.lobby.pick(id, word)).contains("same position as COLD")
    }

    expect refusal(bo, Server.lobby.pick(id, "hot")).contains("four letters")
    expect not seen_by(bo, id).players[1].is_ready

    // The same letters are fine in other positions.
    bo.send(Server.lobby.pick(id, "lace"))
    expect seen_by(bo, id).players[1].destination == some("LACE")
  })
}

test "an unlisted destination is refused, and leaves an earlier pick as it was" {
  play(() => {
    Friends { id, bo, .. } = in_lobby()
    expect refusal(bo, Server.lobby.pick(id, "QXZJ"))
      == "QXZJ isn't in our list. Pick a common word, so that your rivals could name it."
    expect not seen_by(bo, id).players[1].is_ready
    bo.send(Server.lobby.pick(id, " bake "))
    expect refusal(bo, Server.lobby.pick(id, "ZARF")).starts_with("ZARF isn't in our list.")
    player = copy seen_by(bo, id).players[1]
    expect player.is_ready and player.destination == some("BAKE")
  })
}

test "a destination can be changed until the start, and only its player sees it" {
  play(() => {
    Friends { id, ann, bo, cy } = in_lobby()
    for player in [copy ann, copy bo, copy cy] { player.send(Server.lobby.pick(id, "warm")) }
    bo.send(Server.lobby.pick(id, "heat"))
    ann.send(Server.lobby.start(id))
    expect refusal(bo, Server.lobby.pick(id, "mint")).contains("your word is locked")
    expect seen_by(bo, id).players.map(it => it.destination) == [none, some("HEAT"), none]
    expect seen_by(ann, id).players.map(it => it.destination) == [some("WARM"), none, none]
  })
}

test "only the host starts a game, once three players have all picked" {
  play(() => {
    Friends { id, ann, bo, cy } = in_lobby()
    for player in [copy ann, copy bo] { player.send(Server.lobby.pick(id, "warm")) }
    expect refusal(ann, Server.lobby.start(id)) == "Someone still has to pick a destination."
    cy.send(Server.lobby.pick(id, "heat"))
    cy.send(Server.lobby.leave(id))
    expect refusal(ann, Server.lobby.start(id)) == "A game needs at least 3 players."

    cy.send(Server.lobby.join(id))
    expect seen_by(cy, id).players[2].destination is none
    cy.send(Server.lobby.pick(id, "heat"))
    expect refusal(bo, Server.lobby.start(id)) == "Only the host can do that."
    ann.send(Server.lobby.start(id))
    expect refusal(ann, Server.lobby.start(id)) == "This game has already started."
  })
}

test "only the host removes someone or deletes a lobby" {
  play(() => {
    Friends { id, ann, bo, cy } = in_lobby()
    removing_cy = Server.lobby.remove(id, seen_by(ann, id).players[2].id)
    expect refusal(bo, removing_cy) == "Only the host can do that."
    expect refusal(bo, Server.lobby.cancel(id)) == "Only the host can do that."
    expect refusal(ann, Server.lobby.leave(id)).starts_with("The host can't leave")
    ann.send(removing_cy)
    expect cy.send(Server.game_view.get(id)) is none
    bo.send(Server.lobby.pick(id, "warm"))
    ann.send(Server.lobby.cancel(id))
    expect bo.send(Server.home.games()).is_empty()
  })
}

test "someone who is removed can't come back to that lobby, though someone who left can" {
  play(() => {
    (Friends { id, ann, .. }, di) = (in_lobby(), joined("Di"))
    for call in [Server.lobby.join(id), Server.lobby.leave(id), Server.lobby.join(id)] {
      di.send(call)
    }

    ann.send(Server.lobby.remove(id, seen_by(ann, id).players[3].id))
    refused = "The host removed you from this lobby, so you can't rejoin it."
    expect refusal(di, Server.lobby.join(id)) == refused
    kill()
    start([])
    expect refusal(di, Server.lobby.join(id)) == refused
    expect refusal(joined("Ed"), Server.lobby.join(id)) == ""
    expect refusal(di, Server.lobby.join(ann.send(Server.lobby.create("cold", :quick)))) == ""
  })
}

test "removing someone who has just left doesn't bar them" {
  play(() => {
    Friends { id, ann, cy, .. } = in_lobby()
    removing_cy = Server.lobby.remove(id, seen_by(ann, id).players[2].id)
    cy.send(Server.lobby.leave(id))
    ann.send(removing_cy)
    expect refusal(cy, Server.lobby.join(id)) == ""
  })
}

test "once a game has started, nobody comes or goes, and not even an admin can look in" {
  play(() => {
    Friends { id, ann, bo, .. } = playing()
    expect refusal(bo, Server.lobby.leave(id)) == "This game has already started."
    expect refusal(ann, Server.lobby.cancel(id)) == "This game has already started."
    for stranger in [joined("Di"), signed_in("admin")] {
      expect stranger.send(Server.lobby.invitation(id)) is none
      expect stranger.send(Server.game_view.get(id)) is none
      expect refusal(stranger, Server.lobby.join(id)).starts_with("That game has started")
      expect refusal(stranger, Server.lobby.pick(id, "heat")) == "You aren't in that game."
    }

    expect anonymous().send(Server.lobby.invitation(id)) fails e and e.kind is :signed_out
  })
}

test "seven people race for the last five seats, and five get one" {
  play(() => {
    Friends { id, ann, bo, .. } = in_lobby()
    bo.send(Server.lobby.join(id))
    racers = ["di", "ed", "flo", "gus", "hal", "ida", "jo"].map(name => joined(name))
    replies = tasks.map_index(racers.size, i => racers[i].post_call(Server.lobby.join(id)))
    expect replies.count(reply => reply.contains("All 8 seats are taken.")) == 2
    expect seen_by(ann, id).players.size == 8
  })
}

// ## Through the page

test "a newcomer follows the link, makes an account, takes a seat and picks a word" with test_tabs {
  play(() => {
    Friends { id, ann, .. } = in_lobby()
    host = ann.open_tab("/games/{id}")
    host.click("Copy the invitation")
    expect host.copied()?.ends_with("/games/{id}") == true

    tab = open_tab("/games/{id}", browser: "phone")
    join_by_form(tab, "Di")
    expect tab.is_visible("With Ann, Bo and Cy. Two minutes a turn.")
    tab.click("Take a seat")
    tab.type("Your secret destination", "milk")
    expect tab.texts(css(".word-field .marked")) == ["L"]
    tab.click("Pick this word")
    expect tab.has_text(css("form"), "MILK has a letter in the same position as COLD.")
    tab.type("Your secret destination", "zzzz")
    expect tab.is_visible("ZZZZ isn't in our list, so it can't be your destination.")
    tab.click("Pick this word")
    expect tab.has_text(css("form"), "Pick a common word, so that your rivals could name it.")
    wait(1s)
    tab.type("Your secret destination", "quiz")
    expect tab.is_visible("QUIZ can be reached from 3 common words.")
    tab.click("Pick this word")
    expect tab.texts(css(".own-word .tiles")) == ["Q U I Z"]
    tab.click("Cover")
    expect tab.texts(css(".own-word .tiles")) == ["* * * *"]

    expect becomes_true(2s, () => host.count(css(".players .success")) == 1)
    expect host.texts(css(".players .badge")) == ["Choosing", "Choosing", "Choosing", "Ready"]
    expect host.is_visible("Waiting for Ann, Bo and Cy to pick a word.")
    expect host.is_disabled("Start the game") and not tab.is_visible("Start the game")
    expect not host.received_text().contains("QUIZ")
  })
}

test "an accented letter takes one tile, though it can't be in a word" with test_tabs {
  play(() => {
    Friends { id, bo, .. } = in_lobby()
    tab = bo.open_tab("/games/{id}")
    tab.type("Your secret destination", "éol")
    expect tab.texts(css(".word-field .tile")).join("|") == "é|O|L|"
    expect tab.texts(css(".word-field .marked")) == ["O", "L"]
    tab.type("Your secret destination", "é")
    expect tab.count(css(".word-field.typed-1")) == 1
  })
}

test "a player changes their word, and the host starts the game for everyone" with test_tabs {
  play(() => {
    Friends { id, ann, bo, cy } = in_lobby()
    for player in [copy ann, copy bo, cy] { player.send(Server.lobby.pick(id, "warm")) }
    (host, tab) = (ann.open_tab("/games/{id}"), bo.open_tab("/games/{id}"))
    expect tab.is_visible("Everyone is ready for Ann to start the game.")
    tab.click("Change my word")
    tab.type("Your secret destination", "bake")
    tab.click("Pick this word")
    host.click("Start the game")
    expect host.is_visible("Bo's turn") and becomes_true(2s, () => tab.is_visible("Your turn"))
    expect tab.texts(css(".own-word .tiles")) == ["B A K E"]

    // While the word is covered, nothing else on the screen hints at it.
    wait(1s)
    tab.click("Cover")
    tab.click("B")
    expect tab.is_visible("BOLD can be played.") and tab.count(css(".own .marked")) == 0
  })
}

test "someone who is removed is told so, and then that the lobby has gone" with test_tabs {
  play(() => {
    Friends { id, ann, bo, cy } = in_lobby()
    (host, guest) = (ann.open_tab("/games/{id}"), cy.open_tab("/games/{id}"))
    host.click("Remove Cy")
    host.click("Remove")
    expect becomes_true(2s, () => guest.is_visible("You can't join this game"))
    guest.reload()
    expect guest.is_visible("The host removed you from this lobby. You can still join other games.")
    expect not guest.is_visible("Take a seat")
    bo.send(Server.lobby.leave(id))
    expect bo.open_tab("/games/{id}").is_visible("Take a seat")
    wait(1s)
    host.click("Call it off")
    host.click("Delete")
    expect host.address() == "/"
    expect becomes_true(2s, () => guest.is_visible("This game isn't open"))
  })
}
