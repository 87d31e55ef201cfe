import tasks
import test_tabs { css, role }
import server/scenarios { TestClient, becomes_true }
import ../share/words { Word }
import ./account { joined }
import ./draws
import ./friends { Friends, in_lobby, names_seen_by, playing, refusal, seen_by }
import ./lobby
import ./main { play }
import ./turns

with scenarios

test "only a player can open a rematch, and only once the game is over" {
  play(() => {
    Friends { id, ann, cy, .. } = playing()
    opening = Server.lobby.rematch(id, "lake", :relaxed)
    expect refusal(cy, opening) == "Finish this game before a rematch."
    ann.send(Server.turns.call_off(id))
    expect refusal(joined("Di"), opening) == "You aren't in that game."
    next_id = cy.send(opening)
    expect names_seen_by(ann, next_id) == ["Cy", "Ann", "Bo"]
    expect seen_by(ann, next_id).players
      .all(player => not player.is_ready and player.destination is none)
  })
}

test "someone who was removed from a lobby can join its rematch" {
  play(() => {
    (friends, di) = (in_lobby(), joined("Di"))
    Friends { id, ann, .. } = friends
    di.send(Server.lobby.join(id))
    ann.send(Server.lobby.remove(id, seen_by(ann, id).players[3].id))
    friends.pick_and_start("WARM", "BAKE", "MINT")
    ann.send(Server.turns.call_off(id))
    expect refusal(di, Server.lobby.join(ann.send(Server.lobby.rematch(id, "lake", :quick)))) == ""
  })
}

test "if everyone opens a rematch at once, there's one" {
  play(() => {
    Friends { id, ann, bo, cy } = playing()
    ann.send(Server.turns.call_off(id))
    racers = [ann, bo, cy]
    replies = simulate(only: [], () => {
      tasks.map_index(3, i => racers[i].post_call(Server.lobby.rematch(id, "lake", :quick)))
    })

    expect replies.count(reply => reply.contains("already opened a rematch")) == 2
  })
}

test "a finished game shows its winners and everyone's warmth, and leads to the rematch"
    with test_tabs {
  play(() => {
    friends = playing(ann: "WARM", bo: "BAKE", cy: "WARM")
    friends.climb(["BOLD", "BALD", "BARD", "WARD", "WARM"])
    address = "/games/{friends.id}"
    (tab, loser) = (friends.cy.open_tab(address), friends.bo.open_tab(address))
    expect tab.is_visible("You and Ann win!") and loser.is_visible("Ann and Cy win!")
    expect tab.is_visible("The ladder reached WARM in 5 moves.")
    expect tab.is_visible(role(:img, "Bo: 1, 2, 2, 1, 1"))
      and tab.is_visible(role(:img, "You: 0, 1, 2, 3, 4"))
    expect tab.count(css(".bars .heat-4")) == 2 and tab.count(css(".bars .heat-1")) == 5

    tab.click("Host a rematch")
    tab.click("Surprise me")
    tab.click("Open the lobby")
    expect tab.is_visible("Cy's game")
    expect becomes_true(2s, () => loser.is_visible("Go to the rematch"))
    loser.click("Go to the rematch")
    expect loser.is_visible("Waiting for Cy, Ann and Bo to pick a word.")
  })
}

test "once a rematch's lobby is deleted, another can be hosted" with test_tabs {
  play(() => {
    Friends { id, ann, bo, cy } = playing()
    ann.send(Server.turns.call_off(id))
    bo.send(Server.lobby.cancel(bo.send(Server.lobby.rematch(id, "SAND", :quick))))
    tab = cy.open_tab("/games/{id}")
    tab.click("Host a rematch")
    tab.type("Starting word", "PORT")
    tab.click("Open the lobby")
    expect tab.texts(css(".tiles"))[0] == "P O R T"
    expect tab.texts(css(".players .name")) == ["Cy", "Ann", "Bo"]
  })
}

test "someone who left a rematch comes back to its last seat, and picks again" with test_tabs {
  play(() => {
    Friends { id, ann, bo, .. } = playing()
    ann.send(Server.turns.call_off(id))
    next_id = bo.send(Server.lobby.rematch(id, "SAND", :quick))
    ann.send(Server.lobby.pick(next_id, "MILK"))
    ann.send(Server.lobby.leave(next_id))
    tab = ann.open_tab("/games/{id}")
    tab.click("Go to the rematch")
    tab.click("Take a seat")
    expect tab.texts(css(".players .name")) == ["Bo", "Cy", "Ann"]
    expect tab.texts(css(".players .badge")) == ["Choosing", "Choosing", "Choosing"]
    expect tab.is_visible("Your secret destination")
  })
}

test "a rematch seats the same computers, ready, with fresh words for its own start" {
  play(() => {
    friends = in_lobby()
    Friends { id, ann, bo, .. } = friends
    for _ in 0..5 { ann.send(Server.lobby.add_computer(id)) }
    ann.send(Server.lobby.remove(id, seen_by(ann, id).players[3].id))
    friends.pick_and_start("WARM", "BAKE", "MINT")
    ann.send(Server.turns.call_off(id))

    start = each("COLD", "BAKE")
    next_id = bo.send(Server.lobby.rematch(id, start, :quick))
    players = seen_by(bo, next_id).players
    expect names_seen_by(bo, next_id) == ["Bo", "Ann", "Cy", "Flint", "Spark", "Cinder", "Blaze"]
    expect players.all(it => it.is_computer == (it.seat >= 3) and it.is_ready == it.is_computer)
    expect players.all(it => it.destination is none)

    for person in [copy ann, copy bo, copy friends.cy] {
      person.send(Server.lobby.pick(next_id, "MINT"))
    }

    bo.send(Server.lobby.start(next_id))
    bo.send(Server.turns.call_off(next_id))
    (earlier, drawn) = (computers_words(bo, id), computers_words(bo, next_id))
    fair = draws.choices(Word(start))
    expect Set.of(drawn).size == 4 and drawn.all(word => fair.has(word))
    expect drawn.all(word => not earlier.has(word))
  })
}

fn computers_words(player: TestClient, game_id: Str) -> List<Word> {
  seen_by(player, game_id).players.filter(it => it.is_computer).filter_map(it => it.destination)
}
