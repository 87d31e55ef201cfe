import tasks
import test_tabs { css }
import server/scenarios { becomes_true, wait }
import ./account { joined }
import ./friends { Friends, playing, refusal, seen_by }
import ./main { play }

with scenarios

test "two right guesses out of three win, without taking a turn" {
  play(() => {
    Friends { id, ann, bo, cy } = playing(ann: "WARM", bo: "BAKE", cy: "MINT")
    expect cy.send(Server.guesses.make(id, 0, "warm"))
    expect not cy.send(Server.guesses.make(id, 1, "bare"))
    expect seen_by(cy, id).phase is :playing(turn) and turn.seat == 1
    expect cy.send(Server.guesses.make(id, 1, "bake"))
    expect seen_by(bo, id).phase == :over(:named(2))
    expect refusal(ann, Server.guesses.make(id, 1, "bake")) == "This game is over."
    expect seen_by(bo, id).players[2].guesses.filter_map(it => it.word) == ["WARM", "BARE", "BAKE"]
  })
}

test "a guess is at one rival, so another's word doesn't count" {
  play(() => {
    Friends { id, cy, .. } = playing(ann: "WARM", bo: "BAKE", cy: "MINT")
    expect not cy.send(Server.guesses.make(id, 0, "bake"))
    expect cy.send(Server.guesses.make(id, 1, "bake"))
  })
}

test "nobody wins by naming their own word, or one rival's twice, and a slip costs nothing" {
  play(() => {
    Friends { id, cy, .. } = playing()
    expect cy.send(Server.guesses.make(id, 0, "warm"))
    expect refusal(cy, Server.guesses.make(id, 0, "warm")) == "You've already named their word."
    for seat in [2, 3] {
      expect refusal(cy, Server.guesses.make(id, seat, "mint")) == "Choose one of your rivals."
    }

    expect not cy.send(Server.guesses.make(id, 1, "bare"))
    expect refusal(cy, Server.guesses.make(id, 1, "Bare")) == "You've already tried BARE on them."
    expect refusal(cy, Server.guesses.make(id, 1, "bak")).contains("four letters")
    expect refusal(joined("Di"), Server.guesses.make(id, 1, "bake")) == "You aren't in that game."
    expect seen_by(cy, id).players[2].guesses.size == 2
  })
}

test "rivals see how a guess went, but not the word" {
  play(() => {
    Friends { id, ann, bo, cy } = playing()
    _ = cy.send(Server.guesses.make(id, 1, "bake"))
    for rival in [ann, bo] {
      [guess] = seen_by(rival, id).players[2].guesses else panic("there's one guess")
      expect guess.rival == 1 and guess.is_right and guess.word is none
    }
  })
}

test "of five guesses that are sent at once, three are made" {
  play(() => {
    Friends { id, cy, .. } = playing()
    tries = ["bare", "bate", "base", "bane", "babe"]
    replies = simulate(only: [], () => {
      tasks.map_index(5, i => cy.post_call(Server.guesses.make(id, 1, tries[i])))
    })

    expect replies.count(reply => reply.contains("You've used all your guesses.")) == 2
    expect seen_by(cy, id).players[2].guesses.size == 3
  })
}

test "when two people make their winning guess at once, one of them wins" {
  play(() => {
    Friends { id, ann, bo, cy } = playing()
    racers = [copy bo, copy cy]
    expect bo.send(Server.guesses.make(id, 2, "mint"))
      and cy.send(Server.guesses.make(id, 1, "bake"))
    replies = simulate(only: [], () => {
      tasks.map_index(2, i => racers[i].post_call(Server.guesses.make(id, 0, "warm")))
    })

    late = replies.find_where(reply => reply.contains("This game is over.")) else panic("both won")
    expect seen_by(ann, id).phase == :over(:named(2 - late))
  })
}

// ## Through the page

test "a player misses, names two words and wins, while a rival watches" with test_tabs {
  play(() => {
    friends = playing(ann: "WARM", bo: "BAKE", cy: "MINT")
    friends.climb(["BOLD"])
    address = "/games/{friends.id}"
    (tab, rival) = (friends.cy.open_tab(address), friends.ann.open_tab(address))
    tab.click("Guess Bo's word")
    expect tab.has_text(css("dialog"), "You have 3 guesses left. Name 2 more words to win.")
    tab.type("Your guess", "cake")
    expect tab.is_visible("The clues have already ruled that out.")
    tab.type("Your guess", "bare")
    tab.click("Use a guess")
    expect tab.is_visible("No, Bo's word isn't BARE.") and tab.count(css("dialog")) == 0

    wait(1s)
    tab.click("Guess Bo's word")
    tab.type("Your guess", "bake")
    tab.click("Use a guess")
    expect tab.texts(css(".own .guesses > *"))
      == ["Missed Bo's word: BARE", "Named Bo's word: BAKE", "1 guess left"]
    expect tab.texts(css(".rival > .tiles")) == ["B A K E"]
      and not tab.is_visible("Guess Bo's word")
    expect becomes_true(2s, () => rival.count(css(".aside")) == 2)
    expect rival.texts(css(".ladder li"))[..3] == [
      "Cy named Bo's word.",
      "Cy guessed at Bo's word, and missed.",
      "1 B O L D Bo Bo got warmer",
    ]
    expect not rival.received_text().contains("BAKE") and not rival.received_text().contains("BARE")

    wait(1s)
    tab.click("Cover")
    expect not tab.screen().contains("BAKE") and tab.texts(css(".rival > .tiles")) == ["* * * *"]
    tab.click("Guess Ann's word")
    expect tab.has_text(css("dialog"), "You have 1 guess left. Name 1 more word to win.")
    tab.type("Your guess", "warm")
    tab.click("Use a guess")
    expect tab.is_visible("You win!") and becomes_true(2s, () => rival.is_visible("Cy wins!"))
    expect rival.is_visible("Cy named two rivals' words.")
    expect rival.texts(css(".rival > .tiles")) == ["B A K E", "M I N T"]
    expect rival.texts(css(".guesses > *"))
      == ["Missed Bo's word: BARE", "Named Bo's word: BAKE", "Named your word: WARM"]
  })
}

test "after two misses the page says that guessing can't win, and after three it isn't offered"
    with test_tabs {
  play(() => {
    Friends { id, cy, .. } = playing()
    for word in ["bare", "base"] { _ = cy.send(Server.guesses.make(id, 1, word)) }
    tab = cy.open_tab("/games/{id}")
    tab.click("Guess Ann's word")
    expect tab.has_text(css("dialog"), "That's too few to win with.")
    tab.type("Your guess", "heat")
    tab.click("Use a guess")
    expect tab.is_visible("0 guesses left") and tab.count(css(".suspect button")) == 0
  })
}
