// What the page shows of computers.
import test_tabs { css }
import server/scenarios { becomes_true, wait }
import ./account { joined, joined_as }
import ./computer_games { add_computer, against_computers }
import ./friends { refusal, seen_by }
import ./lobby
import ./main { play }
import ./turns

with scenarios, test_tabs

const offer = "Or let computers fill the empty seats. They play by the same rules."

test "a lobby that's short of players offers computers to its host, who can play them at once" {
  play(() => {
    ann = joined("Ann")
    id = ann.send(Server.lobby.create("COLD", :quick))
    tab = ann.open_tab("/games/{id}")
    expect tab.is_visible(offer)
    for _ in 0..3 { tab.click("Add a computer") }
    tab.click("Remove Spark")
    expect tab.texts(css(".players li > div")) == ["Ann (host)", "Ember Computer", "Flint Computer"]
    expect tab.count(css(".players .badge", text: "Ready")) == 2 and not tab.is_visible(offer)

    tab.type("Your secret destination", "quiz")
    tab.click("Pick this word")
    tab.click("Start the game")
    expect tab.is_visible("Ember's turn")
    expect tab.texts(css(".player:has(.computer) h2")) == ["Ember", "Flint"]
    expect becomes_true(5s, () => tab.is_visible("Flint's turn"))
    expect becomes_true(5s, () => tab.is_visible("Your turn"))
  })
}

test "a guest is offered no computers, and nor is the host of a full lobby" {
  play(() => {
    (ann, bo) = (joined("Ann"), joined("Bo"))
    id = ann.send(Server.lobby.create("COLD", :quick))
    bo.send(Server.lobby.join(id))
    guest = bo.open_tab("/games/{id}")
    expect not guest.is_visible("Add a computer") and not guest.is_visible(offer)
    for _ in 0..6 { ann.send(Server.lobby.add_computer(id)) }
    expect not ann.open_tab("/games/{id}").is_visible("Add a computer")

    guest.click("How to play")
    expect guest.screen().contains("The host can add computers.")
  })
}

test "a person called Ember is told apart from the computer, and can't move for it or see its word" {
  play(() => {
    (ann, namesake) = (joined("Ann"), joined_as("ember", "Ember"))
    id = ann.send(Server.lobby.create("COLD", :quick))
    add_computer(ann, id, "BAKE")
    (host, tab) = (ann.open_tab("/games/{id}"), namesake.open_tab("/games/{id}"))
    expect tab.texts(css(".card p:has(.badge)"))
      == ["With Ann and Ember Computer. Two minutes a turn."]
    tab.click("Take a seat")
    expect tab.texts(css(".players li > div")) == ["Ann (host)", "Ember #2 Computer", "Ember #3"]
    invited = joined("Cy").open_tab("/games/{id}")
    expect invited.texts(css(".card p:has(.badge)"))
      == ["With Ann, Ember #2 Computer and Ember #3. Two minutes a turn."]
    expect invited.count(css(".badge.computer")) == 1

    ann.send(Server.lobby.pick(id, "WARM"))
    namesake.send(Server.lobby.pick(id, "MINT"))
    ann.send(Server.lobby.start(id))
    expect refusal(namesake, Server.turns.move(id, "COLD", "CORD")) == "It isn't your turn."
    wait(5s)
    expect host.texts(css(".player h2")) == ["You", "Ember #2", "Ember #3"]
    expect host.texts(css(".player:has(.computer) h2")) == ["Ember #2"]
    expect tab.texts(css(".latest")) == ["Ember #2 played BOLD. Ember #2 got warmer"]
    expect seen_by(namesake, id).players[1].destination is none
    for browser in [host, tab, invited] {
      expect browser.received_text().contains("COLD")
        and not browser.received_text().contains("BAKE")
    }
  })
}

test "a lone host is told why her unlisted word can't be played, and that bowing out ends the game" {
  play(() => {
    solo = against_computers()
    solo.wait_for_computers()
    tab = solo.ann.open_tab("/games/{solo.id}")
    tab.click("Letter 4")
    tab.click("X")
    expect tab.is_visible("BONX isn't in our list, and there's no other person here to back it.")
    expect tab.is_disabled("Play BONX") and tab.is_visible("Your turn")

    tab.click("Bow out")
    expect tab.is_visible(
      "You're the last person in the race, so the game will end with no winner."
    )
    tab.click("Leave the race")
    expect tab.is_visible("Nobody wins") and tab.is_visible("No person was left in the race.")
  })
}

test "a lone host whose time is up is still told that there's nobody to back her word" {
  play(() => {
    solo = against_computers()
    solo.wait_for_computers()
    expect solo.ladder() == "BOLD BOND"
    wait(3m)
    tab = solo.ann.open_tab("/games/{solo.id}")
    expect tab.is_visible("Your time is up, but you can play until someone skips you.")
    expect not tab.screen().contains("You can put no more words to the host this turn")
    tab.click("Z")
    reason = "ZOND isn't in our list, and there's no other person here to back it."
    expect tab.is_disabled("Play ZOND") and tab.is_visible(reason)
    expect refusal(solo.ann, Server.turns.move(solo.id, "BOND", "ZOND")) == reason
  })
}

test "at a dead end, a lone host isn't told to try a word on herself" {
  play(() => {
    solo = against_computers(start: "ENVY")
    solo.wait_for_computers()
    tab = solo.ann.open_tab("/games/{solo.id}")
    expect tab.is_visible("Our list has no way on from ENVY.") and tab.is_visible("Flint passed.")
    tab.click("Pass")
    expect tab.is_visible("Nobody could find a way on from ENVY.")
  })
}

test "a computer's guess is announced without its word" {
  play(() => {
    solo = against_computers()
    solo.climb(["BAND", "CANE"])
    tab = solo.ann.open_tab("/games/{solo.id}")
    expect tab.texts(css(".remark")) == ["Flint named Ember's word."]
    expect tab.texts(css(".guesses .success")) == ["Named Ember's word"]
    expect not tab.received_text().contains("BAKE")
  })
}
