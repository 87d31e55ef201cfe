import tasks
import server/scenarios { wait }
import ../share/setup { Pace }
import ./friends { Friends, playing, refusal, seen_by }
import ./main { play }
import ./turns
import ./disputes
import ./guesses

with scenarios

test "a rival can skip a turn only once its time is up" {
  play(() => {
    (pace, limit) = each((Pace.quick, 2m), (Pace.relaxed, 24h))
    friends = playing(pace: pace)
    Friends { id, ann, bo, cy } = friends
    wait(limit - 5s)
    expect refusal(cy, Server.turns.skip(id, 1)) == "They still have time."
    wait(5s)
    expect refusal(bo, Server.turns.skip(id, 1)) == "You can't skip your own turn."
    cy.send(Server.turns.skip(id, 1))
    expect friends.whose_turn() == 2
    expect refusal(ann, Server.turns.skip(id, 2)) == "They still have time."

    // A screen that still shows Bo's turn doesn't skip Cy's, and a late move still counts.
    wait(limit)
    expect refusal(ann, Server.turns.skip(id, 1)) == "That turn is already over."
    expect refusal(cy, Server.turns.move(id, "COLD", "BOLD")) == ""
  })
}

test "a late move and a skip that cross don't both happen" {
  play(() => {
    simulate(only: [], () => {
      friends = playing()
      Friends { id, ann, bo, .. } = friends
      wait(2m)
      replies = tasks.map_index(2, i => match i {
        0 => ann.post_call(Server.turns.skip(id, 1))
        else => bo.post_call(Server.turns.move(id, "COLD", "BOLD"))
      })

      expect replies.count(reply => reply.status() == 200) == 1 and friends.whose_turn() == 2
    })
  })
}

test "a rejected word gives its player a fresh clock, and one that's taken back doesn't" {
  play(() => {
    Friends { id, ann, bo, cy } = playing()
    bo.send(Server.turns.move(id, "COLD", "XOLD"))
    wait(2m)
    ann.send(Server.disputes.reject(id, "XOLD"))
    expect refusal(cy, Server.turns.skip(id, 1)) == "They still have time."
    wait(2m)
    bo.send(Server.turns.move(id, "COLD", "ZOLD"))
    bo.send(Server.disputes.take_back(id, "ZOLD"))
    expect refusal(cy, Server.turns.skip(id, 1)) == ""
  })
}

test "a round of skips doesn't end a game that could go on" {
  play(() => {
    friends = playing()
    for (asker, slow) in [(copy friends.ann, 1), (copy friends.ann, 2), (copy friends.bo, 0)] {
      wait(2m)
      asker.send(Server.turns.skip(friends.id, slow))
    }

    expect friends.whose_turn() == 1
  })
}

test "a player can pass only at a dead end, and nobody wins if everyone is stuck there" {
  play(() => {
    // ONYX has no neighbor in the list.
    friends = playing(start: "ONYZ")
    Friends { id, ann, bo, cy } = friends
    expect refusal(bo, Server.turns.pass(id)).starts_with("There's still a word to play")
    friends.climb(["ONYX"])
    expect refusal(ann, Server.turns.pass(id)) == "It isn't your turn."
    cy.send(Server.turns.pass(id))
    wait(2m)
    bo.send(Server.turns.skip(id, 0))
    expect friends.whose_turn() == 1
    bo.send(Server.turns.pass(id))
    expect seen_by(bo, id).phase == :over(:dead_end)
  })
}

test "a word that the host allows at a dead end gives everyone another chance" {
  play(() => {
    friends = playing(start: "ONYX")
    Friends { id, ann, bo, cy } = friends
    bo.send(Server.turns.pass(id))
    friends.climb(["ORYX"])
    ann.send(Server.disputes.allow(id, "ORYX"))
    for player in [copy ann, copy bo] { player.send(Server.turns.pass(id)) }
    expect friends.whose_turn() == 2
    cy.send(Server.turns.pass(id))
    expect seen_by(bo, id).phase == :over(:dead_end)
  })
}

test "someone who bows out takes no turns, can't win, and sees no secrets" {
  play(() => {
    friends = playing(ann: "HEAT", bo: "WARM")
    Friends { id, bo, cy, .. } = friends
    bo.send(Server.turns.bow_out(id))
    expect refusal(bo, Server.turns.bow_out(id)) == "You've already bowed out."
    expect refusal(bo, Server.guesses.make(id, 0, "heat")) == "You've bowed out of this game."
    friends.climb(["CORD", "CARD", "WARD", "WARM"])
    game = seen_by(bo, id)
    expect game.rungs.map(rung => rung.seat) == [2, 0, 2, 0] and game.phase is :playing(_)
    expect game.players.filter_map(player => player.destination) == ["WARM"]
    expect cy.send(Server.guesses.make(id, 1, "warm"))
    cy.send(Server.turns.bow_out(id))
    expect seen_by(bo, id).phase == :over(:deserted)
  })
}

test "only the host calls a game off, and a finished game stays as it ended" {
  play(() => {
    Friends { id, ann, bo, .. } = playing()
    expect refusal(bo, Server.turns.call_off(id)) == "Only the host can do that."
    ann.send(Server.turns.call_off(id))
    expect seen_by(bo, id).phase == :over(:called_off)
    wait(2m)
    for call in [
      Server.turns.call_off(id),
      Server.turns.bow_out(id),
      Server.turns.skip(id, 1),
      Server.turns.pass(id),
    ] {
      expect refusal(ann, call) == "This game is over."
    }
  })
}
