// Changing a lobby's starting word.
import tasks
import test_tabs { BrowserTab, css }
import server/scenarios { becomes_true, kill, start, stored_rows, wait }
import ./account { joined, signed_in }
import ./computer_games { Solo }
import ./friends { Friends, in_lobby, refusal, seen_by }
import ./lobby
import ./main { play }
import ./turns
import ../share/word_list

with scenarios

test "the ladder starts from the new word, and the earlier one can be played" {
  play(() => {
    Friends { id, ann, bo, cy } = in_lobby("BOLD")
    ann.send(Server.lobby.change_start(id, " cold "))
    expect refusal(bo, Server.lobby.pick(id, "CORE")).contains("same position as COLD")
    Friends { id, ann, bo, cy }.pick_and_start("WARM", "BAKE", "MINT")
    expect seen_by(bo, id).start == "COLD" and seen_by(bo, id).rungs.is_empty()
    bo.send(Server.turns.move(id, "COLD", "BOLD"))
    expect seen_by(cy, id).rungs.map(rung => rung.shifts) == [[:same, :warmer, :same]]
    expect refusal(ann, Server.lobby.change_start(id, each("SAND", "COLD")))
      == "This game has already started."
  })
}

test "only the host changes it, and only to four letters" {
  play(() => {
    Friends { id, ann, bo, .. } = in_lobby("BOLD")
    saved = stored_rows("games")
    wait(1m)
    changing = Server.lobby.change_start(id, "COLD")
    expect refusal(bo, changing) == "Only the host can do that."
    for stranger in [joined("Di"), signed_in("admin")] {
      expect refusal(stranger, changing) == "You aren't in that game."
    }

    for typed in ["CO1D", "COLDS", "COL", "", "C OLD", "CÖLD"] {
      expect refusal(ann, Server.lobby.change_start(id, typed))
        == "Enter a word of four letters, from A to Z."
    }

    expect stored_rows("games") == saved
  })
}

test "giving the word that it already is changes nothing, whoever is ready" {
  play(() => {
    Friends { id, ann, bo, .. } = in_lobby("BOLD")
    for player in [copy ann, bo] { player.send(Server.lobby.pick(id, "WARM")) }
    saved = (stored_rows("games"), stored_rows("destinations"))
    wait(1m)
    ann.send(Server.lobby.change_start(id, " bold"))
    expect (stored_rows("games"), stored_rows("destinations")) == saved
  })
}

test "a rematch's word is its own host's to change, and the finished game keeps its own" {
  play(() => {
    friends = in_lobby("BOLD")
    Friends { id, ann, bo, .. } = friends
    ann.send(Server.lobby.change_start(id, "COLD"))
    friends.pick_and_start("WARM", "BAKE", "MINT")
    friends.climb(["BOLD"])
    ann.send(Server.turns.call_off(id))
    next_id = bo.send(Server.lobby.rematch(id, "SAND", :quick))
    expect seen_by(ann, next_id).previous_start is none
    expect refusal(ann, Server.lobby.change_start(next_id, "PORT")) == "Only the host can do that."
    expect refusal(ann, Server.lobby.change_start(id, "PORT")) == "This game has already started."
    bo.send(Server.lobby.change_start(next_id, "PORT"))
    expect seen_by(ann, next_id).start == "PORT"
    expect seen_by(ann, id).start == "COLD" and seen_by(ann, id).rematch_id == next_id
  })
}

test "computers that are added after a change play from the new word" {
  play(() => {
    ann = joined("Ann")
    id = ann.send(Server.lobby.create("ENVY", :quick))
    ann.send(Server.lobby.change_start(id, "COLD"))
    for _ in 0..2 { ann.send(Server.lobby.add_computer(id)) }
    ann.send(Server.lobby.pick(id, "WARM"))
    ann.send(Server.lobby.start(id))
    wait(5s)
    first = copy seen_by(ann, id).rungs[0]
    expect first.seat == 1 and word_list.next_words("COLD", []).has(first.word)
  })
}

// ## Once there are destinations

test "it's refused in the same words once a rival has picked, whether or not their word clashes" {
  play(() => {
    Friends { id, ann, cy, .. } = in_lobby("BOLD")
    ann.send(Server.lobby.pick(id, "WARM"))
    cy.send(Server.lobby.pick(id, each("CAKE", "MINT")))
    saved = (stored_rows("games"), stored_rows("destinations"))
    expect refusal(ann, Server.lobby.change_start(id, "COLD"))
      == "Another player has picked a destination to suit BOLD. The starting word can change only if they leave the lobby first. They can then rejoin."
    expect (stored_rows("games"), stored_rows("destinations")) == saved

    for call in [Server.lobby.leave(id), Server.lobby.join(id)] { cy.send(call) }
    expect refusal(ann, Server.lobby.change_start(id, "COLD")) == ""
  })
}

test "it's refused while a computer is seated, as one is when a rematch opens" {
  play(() => {
    Solo { id, ann } = computer_games.against_computers()
    ann.send(Server.turns.call_off(id))
    next_id = ann.send(Server.lobby.rematch(id, "BOLD", :quick))
    changing = Server.lobby.change_start(next_id, "COLD")
    for computer in seen_by(ann, next_id).players[1..] {
      expect refusal(ann, changing).contains("Remove any computers first")
      ann.send(Server.lobby.remove(next_id, computer.id))
    }

    expect refusal(ann, changing) == "" and seen_by(ann, next_id).start == "COLD"
  })
}

test "the host's own destination is cleared, whether or not it clashes" {
  play(() => {
    Friends { id, ann, .. } = in_lobby("BOLD")
    ann.send(Server.lobby.pick(id, each("CAKE", "WARM")))
    ann.send(Server.lobby.change_start(id, "COLD"))
    host = copy seen_by(ann, id).players[0]
    expect not host.is_ready and host.destination is none
  })
}

test "if a change races a pick that clashes with it, just one goes through" {
  play(() => {
    Friends { id, ann, bo, .. } = in_lobby("BOLD")
    _ = simulate(only: [], () => {
      tasks.map_index(2, i => if i == 0 {
        ann.post_call(Server.lobby.change_start(id, "COLD"))
      } else {
        bo.post_call(Server.lobby.pick(id, "CAKE"))
      })
    })

    game = seen_by(bo, id)
    expect (game.start, game.players[1].destination) is ("COLD", none) | ("BOLD", some("CAKE"))
  })
}

// ## Through the page

test "open pages show the new word, and the lobby says what it was until the game starts"
    with test_tabs {
  play(() => {
    (friends, di) = (in_lobby("BOLD"), joined("Di"))
    Friends { id, ann, bo, cy } = friends
    link = "/games/{id}"
    (guest, invited, list) = (bo.open_tab(link), di.open_tab(link), cy.open_tab("/"))
    expect not guest.screen().contains("changed it")
    ann.send(Server.lobby.change_start(id, " cold "))
    expect becomes_true(2s, () => {
      [copy guest, copy invited, copy list].all(tab => tab.texts(css(".tiles"))[0] == "C O L D")
    })

    expect guest.is_visible("Ann changed it from BOLD.")
    expect invited.is_visible("With Ann, Bo and Cy. Two minutes a turn.")

    kill()
    start([])
    later = cy.open_tab(link)
    expect later.texts(css(".tiles"))[0] == "C O L D"
    expect later.is_visible("Ann changed it from BOLD.")
    expect later.texts(css(".players .name")) == ["Ann", "Bo", "Cy"]

    friends.pick_and_start("WARM", "BAKE", "MINT")
    expect becomes_true(2s, () => later.is_visible("Bo's turn"))
    expect not later.screen().contains("changed it") and not later.screen().contains("B O L D")
  })
}

const offer = "Change the starting word"

fn give_word(tab: BrowserTab, typed: Str) {
  wait(1s)
  tab.type("Starting word", typed)
  tab.click("Change it")
}

test "only the host is offered the form, which says why a word is refused" with test_tabs {
  play(() => {
    Friends { id, ann, bo, .. } = in_lobby("BOLD")
    (host, guest) = (ann.open_tab("/games/{id}"), bo.open_tab("/games/{id}"))
    expect not guest.is_visible(offer)
    expect not joined("Di").open_tab("/games/{id}").is_visible(offer)
    host.click(offer)
    for typed in ["CO1D", "COLDS"] {
      give_word(host, typed)
      expect host.has_text(css("dialog form"), "Enter a word of four letters, from A to Z.")
    }

    expect host.texts(css(".excess")) == ["+1"]
    give_word(host, "bold")
    expect not host.is_visible("Starting word") and seen_by(bo, id).start == "BOLD"
    wait(2s)
    expect not host.screen().contains("changed it") and not guest.screen().contains("changed it")

    host.click(offer)
    host.type("Starting word", " cold ")
    expect host.texts(css("dialog .tile")) == ["C", "O", "L", "D"]
      and host.count(css(".excess")) == 0
    host.click("Change it")
    expect becomes_true(2s, () => guest.is_visible("Ann changed it from BOLD."))
    expect seen_by(bo, id).start == "COLD"
  })
}

test "the host is warned of a dead end, cancels, and then changes it twice" with test_tabs {
  play(() => {
    Friends { id, ann, cy, .. } = in_lobby("BOLD")
    host = ann.open_tab("/games/{id}")
    host.click("Remove Cy")
    host.click(offer)
    host.type("Starting word", "ENVY")
    expect host.is_visible(
      "No common word is one letter away from ENVY, so the game may not get far."
    )
    host.click("Cancel")
    expect not host.is_visible("Starting word") and seen_by(ann, id).start == "BOLD"
    for word in ["XQZJ", "SAND"] {
      wait(1s)
      host.click(offer)
      expect host.value("Starting word") == ""
      give_word(host, word)
    }

    expect host.is_visible("Ann changed it from XQZJ.")
      and host.texts(css(".tiles"))[0] == "S A N D"
    expect refusal(cy, Server.lobby.join(id)).starts_with("The host removed you")
    expect refusal(joined("Di"), Server.lobby.join(id)) == ""
  })
}

test "a surprise is a new word, and the form says what becomes of destinations" with test_tabs {
  play(() => {
    Friends { id, ann, bo, .. } = in_lobby("COLD")
    for player in [copy ann, copy bo] { player.send(Server.lobby.pick(id, "WARM")) }
    host = ann.open_tab("/games/{id}")
    host.click(offer)
    expect host.is_visible("If you change it, you'll need to pick your destination again.")
    for _ in 0..30 {
      host.click("Surprise me")
      expect host.value("Starting word") != "COLD"
    }

    surprise = host.value("Starting word")
    host.click("Change it")
    expect host.has_text(
      css("dialog form"),
      "Another player has picked a destination to suit COLD.",
    )
    bo.send(Server.lobby.leave(id))
    wait(1s)
    host.click("Change it")
    expect seen_by(ann, id).start == surprise and host.is_visible("Your secret destination")
  })
}
