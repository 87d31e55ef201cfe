// The letters that a destination can't have are drawn under their tiles.
import test_tabs { BoundingBox, BrowserTab, css }
import server/scenarios
import ./friends { playing }
import ./main { play }

with scenarios, test_tabs

test "each tile's ruled-out letters are a group of their own" {
  play(() => {
    friends = playing(cy: "MINT")
    friends.climb(["CORD", "CARD", "WARD", "WAND", "BAND"])
    tab = friends.bo.open_tab("/games/{friends.id}")
    tab.click("Guess Cy's word")
    for place in [".rival:nth-child(2) .suspect > .clues", "dialog .clues"] {
      groups = [1, 2, 3, 4].flat_map(at => tab.texts(css("{place} [aria-label='Tile {at}']")))
      expect groups == ["? not B C W", "? not A O", "N", "? not D"]
    }
  })
}

// This leaves a dozen letters ruled out under each tile of QUIZ.
const long_ladder = """
  CORD CARD CARP HARP TARP TARO TYRO TYPO TYPE TYKE TAKE MAKE MIKE MICE MIME MEME METE FETE FETA
  BETA BETS BEDS BEES BEER VEER PEER PEAR NEAR YEAR SEAR SCAR SPAR STAR STAY SLAY SWAY SWAN SWAG
  SHAG SNAG SNUG SNUB SNOB SNOT KNOT
  """

fn is_inside(inner: BoundingBox, outer: BoundingBox) -> Bool {
  outer.x <= inner.x
    and inner.x + inner.width <= outer.x + outer.width
    and outer.y <= inner.y
    and inner.y + inner.height <= outer.y + outer.height
}

// Each tile's letters are in a box that's right under it, and well clear of the next one's.
fn check_layout(tab: BrowserTab, place: Str, letter_counts: [Int]) {
  tiles = tab.bounding_boxes(css("{place} .tile"))
  trays = tab.bounding_boxes(css("{place} .ruled-out"))
  for at, tray in trays {
    expect (tray.x, tray.width) == (tiles[at].x, tiles[at].width)
    expect (tray.y - tiles[at].y - tiles[at].height).abs() < 1.0
    expect at == 0 or tray.x - trays[at - 1].x - trays[at - 1].width >= 6.0
    letters = tab.bounding_boxes(css("{place} [aria-label='Tile {at + 1}'] b"))
    expect letters.size == letter_counts[at] and letters.all(letter => is_inside(letter, tray))
    expect letters.all(letter => letters.count(other => other.overlaps(letter)) == 1)
  }

  expect trays.size == 4 and not tab.overflows_horizontally(css("html, {place}, {place} b"))
}

test "however many letters are ruled out, each is drawn under its own tile, on a phone too" {
  set_time_limit(120s)
  (move_count, letter_counts) = each((4, [2, 2, 2, 2]), (45, [12, 12, 12, 12]))
  play(() => {
    friends = playing(ann: "QUIZ", bo: "QUIZ", cy: "QUIZ")
    friends.climb(long_ladder.words().list()[..move_count])
    tab = friends.bo.open_tab("/games/{friends.id}")
    for width in [1280, 390, 320] {
      tab.resize(width, 800)
      check_layout(tab, ".rival:nth-child(2) .suspect > .clues", letter_counts)
      tab.click("Guess Cy's word")
      check_layout(tab, "dialog .clues", letter_counts)
      tab.click("Not yet")
    }
  })
}
