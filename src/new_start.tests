// Changing a lobby's starting word.
import tasks
import test_tabs { BrowserTab, css }
import server/scenarios { TestClient, becomes_true, kill, start, stored_rows, wait }
import ./account { joined, signed_in }
import ./computer_games { add_computer }
import ./draws
import ./friends { Friends, in_lobby, refusal, seen_by }
import ./lobby
import ./main { play }
import ./turns
import ../share/setup
import ../share/word_list
import ../share/words { Word }

with scenarios

test "the ladder starts from the new word, and the earlier one can be played" {
  play(() => {
    Friends { id, ann, bo, cy } = in_lobby("BOLD")
    ann.send(Server.lobby.change_start(id, " cold "))
    expect refusal(bo, Server.lobby.pick(id, "CORE")).contains("same position as COLD")
    Friends { id, ann, bo, cy }.pick_and_start("WARM", "BAKE", "MINT")
    expect seen_by(bo, id).start == "COLD" and seen_by(bo, id).rungs.is_empty()
    bo.send(Server.turns.move(id, "COLD", "BOLD"))
    expect seen_by(cy, id).rungs.map(rung => rung.shifts) == [[:same, :warmer, :same]]
    expect refusal(ann, Server.lobby.change_start(id, each("SAND", "COLD")))
      == "This game has already started."
  })
}

test "only the host changes it, and only to four letters" {
  play(() => {
    Friends { id, ann, bo, .. } = all_ready()
    saved = (stored_rows("games"), stored_rows("destinations"))
    wait(1m)
    changing = Server.lobby.change_start(id, "BOLD")
    expect refusal(bo, changing) == "Only the host can do that."
    for stranger in [joined("Di"), signed_in("admin")] {
      expect refusal(stranger, changing) == "You aren't in that game."
    }

    for typed in ["CO1D", "COLDS", "COL", "", "C OLD", "CÖLD"] {
      expect refusal(ann, Server.lobby.change_start(id, typed))
        == "Enter a word of four letters, from A to Z."
    }

    expect (stored_rows("games"), stored_rows("destinations")) == saved
  })
}

test "giving the word that it already is changes nothing, whoever is ready" {
  play(() => {
    Friends { id, ann, bo, .. } = in_lobby("BOLD")
    for player in [copy ann, bo] { player.send(Server.lobby.pick(id, "WARM")) }
    ann.send(Server.lobby.add_computer(id))
    saved = (stored_rows("games"), stored_rows("destinations"))
    wait(1m)
    ann.send(Server.lobby.change_start(id, " bold"))
    expect (stored_rows("games"), stored_rows("destinations")) == saved
  })
}

test "a rematch's word is its own host's to change, and the finished game keeps its own" {
  play(() => {
    friends = in_lobby("BOLD")
    Friends { id, ann, bo, .. } = friends
    ann.send(Server.lobby.change_start(id, "COLD"))
    friends.pick_and_start("WARM", "BAKE", "MINT")
    friends.climb(["BOLD"])
    ann.send(Server.turns.call_off(id))
    next_id = bo.send(Server.lobby.rematch(id, "SAND", :quick))
    expect seen_by(ann, next_id).previous_start is none
    expect refusal(ann, Server.lobby.change_start(next_id, "PORT")) == "Only the host can do that."
    expect refusal(ann, Server.lobby.change_start(id, "PORT")) == "This game has already started."
    bo.send(Server.lobby.change_start(next_id, "PORT"))
    expect seen_by(ann, next_id).start == "PORT"
    expect seen_by(ann, id).start == "COLD" and seen_by(ann, id).rematch_id == next_id
  })
}

test "computers that are added after a change play from the new word" {
  play(() => {
    ann = joined("Ann")
    id = ann.send(Server.lobby.create("ENVY", :quick))
    ann.send(Server.lobby.change_start(id, "COLD"))
    for _ in 0..2 { ann.send(Server.lobby.add_computer(id)) }
    ann.send(Server.lobby.pick(id, "WARM"))
    ann.send(Server.lobby.start(id))
    wait(5s)
    first = copy seen_by(ann, id).rungs[0]
    expect first.seat == 1 and word_list.next_words("COLD", []).has(first.word)
  })
}

// ## Once there are destinations

// Ann has added Ember, whose word is BAKE, and everyone is ready to start from COLD.
fn all_ready() -> Friends {
  friends = in_lobby()
  Friends { id, ann, bo, cy } = friends
  add_computer(ann, id, "BAKE")
  for (player, word) in [(copy ann, "WARM"), (copy bo, "MINT"), (copy cy, "BAKE")] {
    player.send(Server.lobby.pick(id, word))
  }

  friends
}

// Plays a lobby's game to its end, and returns the word of its last player, a computer.
fn revealed_word(host: TestClient, people: [TestClient], id: Str) -> Word {
  for person in people { person.send(Server.lobby.pick(id, "SHIP")) }
  host.send(Server.lobby.start(id))
  host.send(Server.turns.call_off(id))
  seen_by(host, id).players.last()?.destination else panic("the end reveals every word")
}

test "a change keeps the seats, has each person pick again, and has a computer draw again" {
  play(() => {
    Friends { id, ann, bo, cy } = all_ready()
    ann.send(Server.lobby.change_start(id, " cold "))
    expect seen_by(ann, id).players.all(player => player.is_ready)
    ann.send(Server.lobby.change_start(id, "BOLD"))
    kill()
    start([])
    expect seen_by(bo, id).players.map(player => "{player.name} {player.is_ready}")
      == ["Ann false", "Bo false", "Cy false", "Ember true"]
    expect refusal(ann, Server.lobby.start(id)) == "Someone still has to pick a destination."
    expect refusal(cy, Server.lobby.pick(id, "BAKE")).contains("same position as BOLD")
    expect words.warmth(revealed_word(ann, [copy ann, copy bo, copy cy], id), "BOLD") == 0

    next_id = bo.send(Server.lobby.rematch(id, "SAND", :quick))
    bo.send(Server.lobby.change_start(next_id, "PORT"))
    expect seen_by(ann, next_id).players.map(player => "{player.name} {player.is_ready}")
      == ["Bo false", "Ann false", "Cy false", "Ember true"]
    expect words.warmth(revealed_word(bo, [ann, copy bo, cy], next_id), "PORT") == 0
  })
}

test "a computer draws again even if its word would still do" {
  play(() => {
    Friends { id, ann, bo, cy } = all_ready()
    roll = draws.choices("FOLD").find("MINT") else panic("it can draw that")
    for _ in 0..setup.max_players { Random.below.answer_next(roll) }
    ann.send(Server.lobby.change_start(id, "FOLD"))
    expect revealed_word(ann, [copy ann, bo, cy], id) == "MINT"
  })
}

test "the host's own destination is cleared, whether or not it clashes" {
  play(() => {
    Friends { id, ann, .. } = in_lobby("BOLD")
    ann.send(Server.lobby.pick(id, each("CAKE", "WARM")))
    ann.send(Server.lobby.change_start(id, "COLD"))
    host = copy seen_by(ann, id).players[0]
    expect not host.is_ready and host.destination is none
  })
}

test "if a change races a pick that clashes with it, the change stands and the pick doesn't" {
  play(() => {
    Friends { id, ann, bo, .. } = in_lobby("BOLD")
    _ = simulate(only: [], () => {
      tasks.map_index(2, i => if i == 0 {
        ann.post_call(Server.lobby.change_start(id, "COLD"))
      } else {
        bo.post_call(Server.lobby.pick(id, "CAKE"))
      })
    })

    game = seen_by(bo, id)
    expect (game.start, game.players[1].destination) is ("COLD", none)
  })
}

// ## Through the page

test "open pages show the new word, and the lobby says what it was until the game starts"
    with test_tabs {
  play(() => {
    (friends, di) = (in_lobby("BOLD"), joined("Di"))
    Friends { id, ann, bo, cy } = friends
    link = "/games/{id}"
    (guest, invited, list) = (bo.open_tab(link), di.open_tab(link), cy.open_tab("/"))
    expect not guest.screen().contains("changed it")
    ann.send(Server.lobby.change_start(id, " cold "))
    expect becomes_true(2s, () => {
      [copy guest, copy invited, copy list].all(tab => tab.texts(css(".tiles"))[0] == "C O L D")
    })

    expect guest.is_visible("Ann changed it from BOLD.")
    expect invited.is_visible("With Ann, Bo and Cy. Two minutes a turn.")

    kill()
    start([])
    later = cy.open_tab(link)
    expect later.texts(css(".tiles"))[0] == "C O L D"
    expect later.is_visible("Ann changed it from BOLD.")
    expect later.texts(css(".players .name")) == ["Ann", "Bo", "Cy"]

    friends.pick_and_start("WARM", "BAKE", "MINT")
    expect becomes_true(2s, () => later.is_visible("Bo's turn"))
    expect not later.screen().contains("changed it") and not later.screen().contains("B O L D")
  })
}

const offer = "Change the starting word"

fn give_word(tab: BrowserTab, typed: Str) {
  wait(1s)
  tab.type("Starting word", typed)
  tab.click("Change it")
}

test "only the host is offered the form, which says why a word is refused" with test_tabs {
  play(() => {
    Friends { id, ann, bo, .. } = in_lobby("BOLD")
    (host, guest) = (ann.open_tab("/games/{id}"), bo.open_tab("/games/{id}"))
    expect not guest.is_visible(offer)
    expect not joined("Di").open_tab("/games/{id}").is_visible(offer)
    host.click(offer)
    for typed in ["CO1D", "COLDS"] {
      give_word(host, typed)
      expect host.has_text(css("dialog form"), "Enter a word of four letters, from A to Z.")
    }

    expect host.texts(css(".excess")) == ["+1"]
    give_word(host, "bold")
    expect not host.is_visible("Starting word") and seen_by(bo, id).start == "BOLD"
    wait(2s)
    expect not host.screen().contains("changed it") and not guest.screen().contains("changed it")

    host.click(offer)
    host.type("Starting word", " cold ")
    expect host.texts(css("dialog .tile")) == ["C", "O", "L", "D"]
      and host.count(css(".excess")) == 0
    host.click("Change it")
    expect becomes_true(2s, () => guest.is_visible("Ann changed it from BOLD."))
    expect seen_by(bo, id).start == "COLD"
  })
}

test "the host is warned of a dead end, cancels, and then changes it twice" with test_tabs {
  play(() => {
    Friends { id, ann, cy, .. } = in_lobby("BOLD")
    host = ann.open_tab("/games/{id}")
    host.click("Remove Cy")
    host.click("Remove")
    wait(1s)
    host.click(offer)
    host.type("Starting word", "ENVY")
    expect host.is_visible(
      "No common word is one letter away from ENVY, so the game may not get far."
    )
    host.click("Cancel")
    expect not host.is_visible("Starting word") and seen_by(ann, id).start == "BOLD"
    for word in ["XQZJ", "SAND"] {
      wait(1s)
      host.click(offer)
      expect host.value("Starting word") == ""
      give_word(host, word)
    }

    expect host.is_visible("Ann changed it from XQZJ.")
      and host.texts(css(".tiles"))[0] == "S A N D"
    expect refusal(cy, Server.lobby.join(id)).starts_with("The host removed you")
    expect refusal(joined("Di"), Server.lobby.join(id)) == ""
  })
}

test "a surprise is a new word" with test_tabs {
  play(() => {
    Friends { id, ann, .. } = all_ready()
    host = ann.open_tab("/games/{id}")
    host.click(offer)
    for _ in 0..30 {
      host.click("Surprise me")
      expect host.value("Starting word") != "COLD"
    }

    surprise = host.value("Starting word")
    host.click("Change it")
    expect seen_by(ann, id).start == surprise and host.is_visible("Your secret destination")
  })
}

const warning = "If you change it, everyone will have to pick their destination again."

test "the form warns the host just if a person has picked" with test_tabs {
  play(() => {
    Friends { id, ann, cy, .. } = in_lobby()
    ann.send(Server.lobby.add_computer(id))
    host = ann.open_tab("/games/{id}")
    host.click(offer)
    expect not host.is_visible(warning)
    each(ann, cy).send(Server.lobby.pick(id, "WARM"))
    expect becomes_true(2s, () => host.is_visible(warning))
  })
}

test "an open page drops its destination, and asks for one to suit the new word" with test_tabs {
  play(() => {
    Friends { id, ann, bo, .. } = all_ready()
    (host, guest) = (ann.open_tab("/games/{id}"), bo.open_tab("/games/{id}"))
    expect guest.texts(css(".own-word .tiles")) == ["M I N T"]
    host.click(offer)
    expect host.is_visible(warning)
    give_word(host, "bold")
    request = "The starting word has changed, so pick a destination for BOLD."
    expect host.is_visible(request) and becomes_true(2s, () => guest.is_visible(request))
    expect guest.count(css(".own-word")) == 0 and guest.value("Your secret destination") == ""
    expect host.texts(css(".players li > .badge")) == ["Choosing", "Choosing", "Choosing", "Ready"]
    expect host.is_disabled("Start the game")

    guest.type("Your secret destination", "mint")
    guest.click("Pick this word")
    expect guest.texts(css(".own-word .tiles")) == ["M I N T"] and not guest.is_visible(request)
  })
}

test "changing the word back restores no pick, and someone who joins later is asked for one too"
    with test_tabs {
  play(() => {
    Friends { id, ann, bo, .. } = in_lobby()
    bo.send(Server.lobby.pick(id, "MINT"))
    for word in ["BOLD", "COLD"] { ann.send(Server.lobby.change_start(id, word)) }
    expect seen_by(bo, id).players[1].destination is none
    list = bo.open_tab("/")
    expect list.texts(css(".home .stack > h2")) == ["Waiting for you"]
    expect list.texts(css(".games strong")) == ["Pick your destination"]

    di = joined("Di")
    di.send(Server.lobby.join(id))
    for player in [di, bo] {
      tab = player.open_tab("/games/{id}")
      expect tab.is_visible("Ann changed it from BOLD.")
      expect tab.is_visible("The starting word has changed, so pick a destination for COLD.")
    }
  })
}
