// The letters that a destination can't have are drawn under their tiles.
import test_tabs { css }
import server/scenarios
import ./friends { playing }
import ./main { play }

with scenarios, test_tabs

test "each tile's ruled-out letters are a group of their own" {
  play(() => {
    friends = playing(cy: "MINT")
    friends.climb(["CORD", "CARD", "WARD", "WAND", "BAND"])
    tab = friends.bo.open_tab("/games/{friends.id}")
    tab.click("Guess Cy's word")
    for place in [".rival:nth-child(2) .suspect > .clues", "dialog .clues"] {
      groups = [1, 2, 3, 4].flat_map(at => tab.texts(css("{place} [aria-label='Letter {at}']")))
      expect groups == ["? not B C W", "? not A O", "N", "? not D"]
    }
  })
}
