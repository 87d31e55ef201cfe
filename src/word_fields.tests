// The four fields in which a word is typed.
import test_tabs { BrowserTab, css }
import server/scenarios { wait }
import ./account { joined }
import ./friends { Friends, in_lobby, playing, seen_by }
import ./lobby
import ./main { play }

with scenarios, test_tabs

const not_four_letters = "Enter a word of four letters, from A to Z."

table Field | label: Str                | button: Str {
  hosting   | "Starting word"           | "Open the lobby"
  changing  | "Starting word"           | "Change it"
  picking   | "Your secret destination" | "Pick this word"
  guessing  | "Your guess"              | "Use a guess"
}

// Ann's page, with the field in focus.
fn open_field(friends: Friends, field: Field) -> BrowserTab {
  if field is :guessing { friends.pick_and_start("WARM", "BAKE", "MINT") }
  tab = friends.ann.open_tab(if field is :hosting { "/new" } else { "/games/{friends.id}" })
  if field is :changing { tab.click("Change the starting word") }
  if field is :guessing { tab.click("Guess Bo's word") }
  expect tab.is_focused(field.label)
  tab
}

// A lobby has another field behind the dialog.
fn Field.selector(self) -> Str {
  if self is :changing { "dialog .word-field" } else { ".word-field" }
}

fn on_tiles(tab: BrowserTab, field: Field) -> Text {
  tab.texts(css("{field.selector()} .tile")).join("")
}

// The input lies over the tiles, so this presses it where that tile is drawn.
fn press_tile(tab: BrowserTab, field: Field, at: Int) {
  tile = tab.bounding_boxes(css("{field.selector()} .tile"))[at]
  input = tab.bounding_box(field.label)
  tab.point_at(field.label, tile.x - input.x + tile.width / 2.0, tile.height / 2.0)
  tab.pointer_down()
  tab.pointer_up()
}

fn press_keys(tab: BrowserTab, keys: Str) {
  for key in keys.words() { tab.press(key) }
}

fn send(tab: BrowserTab, field: Field, typed: Str) {
  wait(1s)
  tab.type(field.label, typed)
  tab.click(field.button)
}

test "spaces around a destination or a guess don't matter, and a long one costs nothing" {
  play(() => {
    Friends { id, ann, bo, cy } = in_lobby()
    (bos, cys) = (bo.open_tab("/games/{id}"), cy.open_tab("/games/{id}"))
    send(bos, :picking, " bake ")
    expect seen_by(bo, id).players[1].destination == some("BAKE")
    send(cys, :picking, "mints")
    expect cys.has_text(css("form"), not_four_letters) and not seen_by(cy, id).players[2].is_ready
    send(cys, :picking, "mint")
    ann.send(Server.lobby.pick(id, "WARM"))
    ann.send(Server.lobby.start(id))

    wait(2s)
    cys.click("Guess Bo's word")
    send(cys, :guessing, "brake")
    expect cys.has_text(css("dialog form"), not_four_letters)
    expect cys.texts(css(".own .guesses > *")) == ["3 guesses left"]
    wait(1s)
    cys.press_in("Your guess", "ctrl+a")
    cys.paste("Your guess", " bake")
    cys.click("Use a guess")
    expect cys.texts(css(".own .guesses > *")) == ["Named Bo's word: BAKE", "2 guesses left"]
  })
}

test "a long word opens no lobby, and one with spaces around it does" {
  play(() => {
    tab = joined("Ann").open_tab("/new")
    send(tab, :hosting, "colds")
    expect tab.has_text(css("form"), not_four_letters) and tab.address() == "/new"
    send(tab, :hosting, " cold ")
    expect tab.is_visible("Ann's game") and tab.texts(css(".tiles"))[0] == "C O L D"
  })
}

test "a letter goes at the end and Backspace removes the last, after a press or an arrow key" {
  set_time_limit(120s)
  field = each(Field.all)
  play(() => {
    tab = open_field(in_lobby(), field)
    press_keys(tab, "m i n")
    press_tile(tab, field, 0)
    tab.press("t")
    expect on_tiles(tab, field) == "MINT"
    wait(1s)
    press_tile(tab, field, 0)
    tab.press("backspace")
    expect on_tiles(tab, field) == "MIN"
    press_keys(tab, "left d")
    expect on_tiles(tab, field) == "MIND"
    press_keys(tab, "ctrl+a s a n d")
    expect on_tiles(tab, field) == "SAND"
  })
}
