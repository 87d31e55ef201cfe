// Plays README.md's first game, step by step. If this has to change, so does that.
import test_tabs { css, open_tab }
import server/scenarios { wait }
import ./account { join_by_form }
import ./main { play }

test "the first game goes as README.md shows" with scenarios, test_tabs {
  play(() => {
    ann = open_tab("/", browser: "Ann's")
    bo = open_tab("/", browser: "Bo's")
    cy = open_tab("/", browser: "Cy's")
    for (tab, name) in [(copy ann, "Ann"), (copy bo, "Bo"), (copy cy, "Cy")] {
      join_by_form(tab, name)
    }

    ann.click("Host a game")
    ann.type("Starting word", "COLD")
    ann.click("Open the lobby")
    for guest in [copy bo, copy cy] {
      guest.visit(ann.address())
      guest.click("Take a seat")
    }

    for (tab, word) in [(copy ann, "WARM"), (copy bo, "BAKE"), (copy cy, "MINT")] {
      tab.type("Your secret destination", word)
      tab.click("Pick this word")
    }

    wait(2s)
    ann.click("Start the game")
    wait(3m)
    for (tab, tile, letter, word, news) in [
      (copy bo, 1, "B", "BOLD", "Bo got warmer"),
      (copy cy, 2, "A", "BALD", "Ann and Bo got warmer"),
      (copy ann, 4, "E", "BALE", "Bo got warmer"),
      (copy bo, 3, "K", "BAKE", "Bo wins!"),
    ] {
      tab.click("Letter {tile}")
      tab.click(letter)
      tab.click("Play {word}")
      wait(2s)
      expect cy.texts(css(".latest .shift, .won h1")) == [news]
    }

    expect bo.is_visible("You win!")
    expect cy.texts(css(".player .tiles")) == ["M I N T", "W A R M", "B A K E"]
  })
}
