import test_tabs { css }
import server/scenarios { TestClient, becomes_true }
import ./account { joined }
import ./friends { Friends, in_lobby, playing }
import ./main { play }
import ./lobby
import ./disputes
import ./turns

test "a host opens a game, which is listed for nobody else" with scenarios, test_tabs {
  play(() => {
    tab = joined("ann").open_tab("/")
    tab.click("Host a game")
    tab.type("Starting word", "c0ld")
    tab.click("Open the lobby")
    expect tab.is_visible("Enter a word of four letters, from A to Z.")
    tab.type("Starting word", "quiz")
    expect tab.is_visible("QUIZ has 3 possible first moves.")
    tab.click("Open the lobby")
    expect tab.is_visible("Send this page's link to at least 2 more friends.")
    tab.visit("/")
    expect tab.texts(css(".games .tiles")) == ["Q U I Z"]
    expect joined("bo").send(Server.home.games()).is_empty()
  })
}

// What the newest game's row says, for Ann, Bo and Cy.
fn statuses(friends: Friends) -> List<Status> {
  [copy friends.ann, copy friends.bo, copy friends.cy].map(
    it => it.send(Server.home.games())[0].status
  )
}

test "each player is told what a game is waiting for" with scenarios {
  play(() => {
    friends = in_lobby()
    Friends { id, ann, bo, cy } = friends
    ann.send(Server.lobby.pick(id, "warm"))
    expect statuses(friends) == [:in_lobby, :pick_a_word, :pick_a_word]
    bo.send(Server.lobby.pick(id, "bake"))
    cy.send(Server.lobby.pick(id, "mint"))
    expect statuses(friends) == [:start_it, :in_lobby, :in_lobby]
    ann.send(Server.lobby.start(id))
    expect statuses(friends) == [:waiting_for("Bo"), :your_turn, :waiting_for("Bo")]
    friends.climb(["WOLD"])
    expect statuses(friends) == [:your_ruling, :in_dispute, :in_dispute]
    ann.send(Server.disputes.allow(id, "WOLD"))
    friends.climb(["WORD", "WORX"])
    expect statuses(friends) == [:in_dispute, :your_say, :your_say]
    bo.send(Server.disputes.give_opinion(id, "WORX", false))
    expect statuses(friends) == [:your_ruling, :in_dispute, :in_dispute]
    ann.send(Server.disputes.reject(id, "WORX"))
    friends.climb(["WORM", "WARM"])
    expect statuses(friends) == [:won, :lost_to(["Ann"]), :lost_to(["Ann"])]
  })
}

test "games that need the user come first, and a hidden tab's title counts them"
    with scenarios, test_tabs {
  play(() => {
    friends = playing()
    friends.climb(["CORD", "CARD", "WARD", "WARM"])
    next = friends.rematch()
    _ = friends.cy.send(Server.lobby.create("lake", :quick))
    tab = friends.cy.open_tab("/")
    expect tab.texts(css(".home > .stack > h2"))
      == ["Waiting for you", "Waiting for others", "Finished", "Head to head"]
    expect tab.texts(css(".games a > div")) == [
      "Pick your destination Nobody has joined yet",
      "Bo's turn With Ann and Bo",
      "Ann won With Ann and Bo · 4 moves",
    ]
    expect tab.texts(css(".games .tiles")) == ["L A K E", "C O L D", "W A R M"]
    expect tab.title() == "(1) Getting Warmer"
    tab.hide()
    next.climb(["BOLD"])
    expect becomes_true(20s, () => tab.title() == "(2) Getting Warmer")
  })
}

test "older finished games are there for the asking" with scenarios, test_tabs {
  play(() => {
    var friends = playing()
    for _ in 0..6 {
      friends.ann.send(Server.turns.call_off(friends.id))
      friends = friends.rematch()
    }

    tab = friends.bo.open_tab("/")
    expect tab.count(css(".games li")) == 1 + 5
    tab.click("Show all 6 finished games")
    expect tab.count(css(".games strong", text: "Nobody won")) == 6
  })
}
