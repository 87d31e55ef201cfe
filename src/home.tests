import test_tabs { css }
import server/scenarios
import ./account { joined }
import ./main { play }

test "a host opens a game, which is listed for nobody else" with scenarios, test_tabs {
  play(() => {
    tab = joined("ann").open_tab("/")
    tab.click("Host a game")
    tab.type("Starting word", "c0ld")
    tab.click("Open the lobby")
    expect tab.is_visible("Enter a word of four letters, from A to Z.")
    tab.type("Starting word", "quiz")
    expect tab.is_visible("QUIZ has 3 possible first moves.")
    tab.click("Open the lobby")
    expect tab.is_visible("Send this page's link to at least 2 more friends.")
    tab.visit("/")
    expect tab.texts(css(".games .tiles")) == ["Q U I Z"]
    expect joined("bo").send(Server.home.games()).is_empty()
  })
}
