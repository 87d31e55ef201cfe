import tasks
import server/scenarios { anonymous }
import ./account { joined, signed_in }
import ./friends { Friends, in_lobby, playing, refusal, seen_by }
import ./main { play }
import ./game_view
import ./home

with scenarios

test "a destination is four letters, and shares no position with the starting word" {
  play(() => {
    Friends { id, bo, .. } = in_lobby()
    for word in ["CHAT", "POST", "MILK", "HEAD", "COLD"] {
      expect refusal(bo, Server.lobby.pick(id, word)).contains("same position as COLD")
    }

    expect refusal(bo, Server.lobby.pick(id, "hot")).contains("four letters")
    expect not seen_by(bo, id).players[1].is_ready

    // The same letters are fine in other positions.
    bo.send(Server.lobby.pick(id, "dlco"))
    expect seen_by(bo, id).players[1].destination == some("DLCO")
  })
}

test "a destination can be changed until the start, and only its player sees it" {
  play(() => {
    Friends { id, ann, bo, cy } = in_lobby()
    for player in [copy ann, copy bo, copy cy] { player.send(Server.lobby.pick(id, "warm")) }
    bo.send(Server.lobby.pick(id, "heat"))
    ann.send(Server.lobby.start(id))
    expect refusal(bo, Server.lobby.pick(id, "mint")).contains("your word is locked")
    expect seen_by(bo, id).players.map(it => it.destination) == [none, some("HEAT"), none]
    expect seen_by(ann, id).players.map(it => it.destination) == [some("WARM"), none, none]
  })
}

test "only the host starts a game, once three players have all picked" {
  play(() => {
    Friends { id, ann, bo, cy } = in_lobby()
    for player in [copy ann, copy bo] { player.send(Server.lobby.pick(id, "warm")) }
    expect refusal(ann, Server.lobby.start(id)) == "Someone still has to pick a destination."
    cy.send(Server.lobby.pick(id, "heat"))
    cy.send(Server.lobby.leave(id))
    expect refusal(ann, Server.lobby.start(id)) == "A game needs at least 3 players."

    cy.send(Server.lobby.join(id))
    expect seen_by(cy, id).players[2].destination is none
    cy.send(Server.lobby.pick(id, "heat"))
    expect refusal(bo, Server.lobby.start(id)) == "Only the host can do that."
    ann.send(Server.lobby.start(id))
    expect refusal(ann, Server.lobby.start(id)) == "This game has already started."
  })
}

test "only the host removes someone or deletes a lobby" {
  play(() => {
    Friends { id, ann, bo, cy } = in_lobby()
    removing_cy = Server.lobby.remove(id, seen_by(ann, id).players[2].id)
    expect refusal(bo, removing_cy) == "Only the host can do that."
    expect refusal(bo, Server.lobby.cancel(id)) == "Only the host can do that."
    expect refusal(ann, Server.lobby.leave(id)).starts_with("The host can't leave")
    ann.send(removing_cy)
    expect cy.send(Server.game_view.get(id)) is none
    bo.send(Server.lobby.pick(id, "warm"))
    ann.send(Server.lobby.cancel(id))
    expect bo.send(Server.home.games()).is_empty()
  })
}

test "once a game has started, nobody comes or goes, and not even an admin can look in" {
  play(() => {
    Friends { id, ann, bo, .. } = playing()
    expect refusal(bo, Server.lobby.leave(id)) == "This game has already started."
    expect refusal(ann, Server.lobby.cancel(id)) == "This game has already started."
    for stranger in [joined("Di"), signed_in("admin")] {
      expect stranger.send(Server.lobby.invitation(id)) is none
      expect stranger.send(Server.game_view.get(id)) is none
      expect refusal(stranger, Server.lobby.join(id)).starts_with("That game has started")
      expect refusal(stranger, Server.lobby.pick(id, "heat")) == "You aren't in that game."
    }

    expect anonymous().send(Server.lobby.invitation(id)) fails e and e.kind is :signed_out
  })
}

test "seven people race for the last five seats, and five get one" {
  play(() => {
    Friends { id, ann, bo, .. } = in_lobby()
    bo.send(Server.lobby.join(id))
    racers = ["di", "ed", "flo", "gus", "hal", "ida", "jo"].map(name => joined(name))
    replies = tasks.map_index(racers.size, i => racers[i].post_call(Server.lobby.join(id)))
    expect replies.count(reply => reply.contains("All 8 seats are taken.")) == 2
    expect seen_by(ann, id).players.size == 8
  })
}
