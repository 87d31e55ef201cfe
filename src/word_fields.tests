// The four fields in which a word is typed.
import random { Rng }
import test_tabs { BrowserTab, css }
import unicode
import server/scenarios { wait }
import ./account { joined }
import ./friends { Friends, in_lobby, playing, seen_by }
import ./home
import ./lobby
import ./main { play }

with scenarios, test_tabs

const not_four_letters = "Enter a word of four letters, from A to Z."

table Field | label: Str                | button: Str {
  hosting   | "Starting word"           | "Open the lobby"
  changing  | "Starting word"           | "Change it"
  picking   | "Your secret destination" | "Pick this word"
  guessing  | "Your guess"              | "Use a guess"
}

// Ann's page, with the field in focus.
fn open_field(friends: Friends, field: Field) -> BrowserTab {
  if field is :guessing { friends.pick_and_start("WARM", "BAKE", "MINT") }
  tab = friends.ann.open_tab(if field is :hosting { "/new" } else { "/games/{friends.id}" })
  if field is :changing { tab.click("Change the starting word") }
  if field is :guessing { tab.click("Guess Bo's word") }
  expect tab.is_focused(field.label)
  tab
}

// A lobby has another field behind the dialog.
fn Field.selector(self) -> Str {
  if self is :changing { "dialog .word-field" } else { ".word-field" }
}

fn on_tiles(tab: BrowserTab, field: Field) -> Text {
  tab.texts(css("{field.selector()} .tile")).join("")
}

// The input lies over the tiles, so this presses it where that tile is drawn.
fn press_tile(tab: BrowserTab, field: Field, at: Int) {
  tile = tab.bounding_boxes(css("{field.selector()} .tile"))[at]
  input = tab.bounding_box(field.label)
  tab.point_at(field.label, tile.x - input.x + tile.width / 2.0, tile.height / 2.0)
  tab.pointer_down()
  tab.pointer_up()
}

fn press_keys(tab: BrowserTab, keys: Str) {
  for key in keys.words() { tab.press(key) }
}

fn send(tab: BrowserTab, field: Field, typed: Str) {
  wait(1s)
  tab.type(field.label, typed)
  tab.click(field.button)
}

test "spaces around a destination or a guess don't matter, and a long one costs nothing" {
  play(() => {
    Friends { id, ann, bo, cy } = in_lobby()
    (bos, cys) = (bo.open_tab("/games/{id}"), cy.open_tab("/games/{id}"))
    send(bos, :picking, " bake ")
    expect seen_by(bo, id).players[1].destination == some("BAKE")
    send(cys, :picking, "mints")
    expect cys.has_text(css("form"), not_four_letters) and not seen_by(cy, id).players[2].is_ready
    send(cys, :picking, "mint")
    ann.send(Server.lobby.pick(id, "WARM"))
    ann.send(Server.lobby.start(id))

    wait(2s)
    cys.click("Guess Bo's word")
    send(cys, :guessing, "brake")
    expect cys.has_text(css("dialog form"), not_four_letters)
    expect cys.texts(css(".own .guesses > *")) == ["3 guesses left"]
    wait(1s)
    cys.press_in("Your guess", "ctrl+a")
    cys.paste("Your guess", " bake")
    cys.click("Use a guess")
    expect cys.texts(css(".own .guesses > *")) == ["Named Bo's word: BAKE", "2 guesses left"]
  })
}

test "a long word opens no lobby, and one with spaces around it does" {
  play(() => {
    tab = joined("Ann").open_tab("/new")
    send(tab, :hosting, "colds")
    expect tab.has_text(css("form"), not_four_letters) and tab.address() == "/new"
    send(tab, :hosting, " cold ")
    expect tab.is_visible("Ann's game") and tab.texts(css(".tiles"))[0] == "C O L D"
  })
}

test "a letter goes at the end and Backspace removes the last, after a press or an arrow key" {
  set_time_limit(120s)
  field = each(Field.all)
  play(() => {
    tab = open_field(in_lobby(), field)
    press_keys(tab, "m i n")
    press_tile(tab, field, 0)
    tab.press("t")
    expect on_tiles(tab, field) == "MINT"
    wait(1s)
    press_tile(tab, field, 0)
    tab.press("backspace")
    expect on_tiles(tab, field) == "MIN"
    press_keys(tab, "left d")
    expect on_tiles(tab, field) == "MIND"
    tab.press("ctrl+a")
    expect tab.count(css(".word-field.selected")) == 1
    press_keys(tab, "s a n d")
    expect on_tiles(tab, field) == "SAND" and tab.count(css(".word-field.selected")) == 0
  })
}

test "spaces before a word don't shift its marked tiles, or get into the verdict on a guess" {
  play(() => {
    friends = in_lobby()
    tab = open_field(friends, :picking)
    tab.type("Your secret destination", " milk ")
    expect tab.texts(css(".word-field .marked")) == ["L"]
    guesser = open_field(friends, :guessing)
    send(guesser, :guessing, " bare ")
    expect guesser.is_visible("No, Bo's word isn't BARE.")
  })
}

// None of these changes what's typed, or where the next letter goes.
const moves: List<Text> = ["left", "right", "up", "down", "home", "end", "ctrl+left"]

// Takes one step toward `meant`, or makes a slip. `typed` is what the field should then hold.
fn fumble(tab: BrowserTab, field: Field, edit typed: Text, meant: Str, edit rng: Rng) {
  if rng.below(2) == 0 { tab.press(moves[rng.below(moves.size)]) }
  if rng.below(4) == 0 { press_tile(tab, field, rng.below(4)) }
  if rng.below(4) == 0 and typed.char_count() > 1 { tab.press("shift+left") }
  rest = meant.strip_prefix(typed)?.chars.list()
  match (rest, rng.below(10)) {
    (_, 0) => {
      press_keys(tab, "ctrl+a backspace")
      typed = ""
    }
    (none, _) | (_, 1) => {
      tab.press("backspace")
      letters = typed.chars.list()
      last_letter = letters.find_last_where(letter => not letter.is_space()) else 0
      typed = letters[..last_letter].map(letter => "{letter}").join("")
    }
    (_, 2) => {
      tab.press("x")
      typed += "x"
    }
    (some(letters), roll) => {
      next = "{letters[0]}"
      if roll < 5 or next.size > 1 {
        tab.paste(field.label, next)
      } else {
        tab.press(if next == " " { "space" } else { next })
      }

      typed += next
    }
  }
}

// The word that the server took from Ann's field, if it took one.
fn word_taken(friends: Friends, field: Field) -> Text? {
  game = seen_by(friends.ann, friends.id)
  match field {
    :hosting => friends.ann.send(Server.home.games()).first_where(it => it.id != friends.id)?.word
    :changing => if game.previous_start is none { none } else { game.start }
    :picking => game.players[0].destination
    :guessing => game.players[0].guesses.first()?.word
  }
}

test "however a word is typed, its tiles show it, and it's sent whole or not at all" {
  set_time_limit(120s)
  field = each(Field.all)
  (meant, word) = each(
    (" ship  ", some("SHIP")),
    ("\u{a0}ship\u{a0}", some("SHIP")),
    ("ships", none),
    ("sh ip", none),
  )
  play(() => {
    friends = in_lobby()
    tab = open_field(friends, field)
    var typed = "", rng = random.stream(Int(field), meant.size)
    while typed != meant {
      fumble(tab, field, edit typed, meant, edit rng)
      letters = unicode.trim(typed).upper_ascii()
      expect on_tiles(tab, field) == letters.first_bytes(4).replace(" ", "")
      expect tab.texts(css(".excess")).join("")
        == if letters.size > 4 { "+{letters.size - 4}" } else { "" }
    }

    tab.press("enter")
    expect word_taken(friends, field) == word
    expect tab.screen().contains(not_four_letters) == (word is none)
  })
}
