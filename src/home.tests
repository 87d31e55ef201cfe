import test_tabs { css }
import server/scenarios
import ./account { joined }
import ./main { play }

test "a host opens a game, which is listed for nobody else" with scenarios, test_tabs {
  play(() => {
    tab = joined("ann").open_tab("/")
    tab.type("Starting word", "c0ld")
    tab.click("Host a game")
    expect tab.is_visible("Enter a word of four letters, from A to Z.")
    tab.type("Starting word", "cold")
    tab.click("Host a game")
    expect tab.texts(css(".games .word")) == ["COLD"]
    expect joined("bo").send(Server.home.games()).is_empty()
  })
}
