// These save names directly, since an earlier release took some that are now refused.

import unicode

const noon = Moment.epoch()

// `looks` is what a reader sees of it.
table Piece   | typed: Str | looks: Str {
  sam         | "Sam"      | "Sam"
  shouted     | "SAM"      | "SAM"
  you         | "You"      | "You"
  number      | "#2"       | "#2"
  space       | " "        | " "
  tab         | "\t"       | " "
  no_break    | "\u{a0}"   | " "
  new_line    | "\u{2028}" | " "
  zero_width  | "\u{200b}" | ""
  order_mark  | "\u{feff}" | ""
  soft_hyphen | "\u{ad}"   | ""
  backwards   | "\u{202e}" | ""
  isolate     | "\u{2067}" | ""
  bell        | "\u{7}"    | ""
}

// A lobby of people with these names, whose ids are their seats.
fn lobby_of(names: [Text]) -> (State, Game) {
  var db = State {}, game = Game("0", "COLD", :quick, noon)
  for seat, name in names {
    db.names.put("{seat}", account.UserName(name))
    game.join("{seat}", noon)
  }

  (db, game)
}

fn shown_for(names: [Text]) -> List<Text> {
  (db, game) = lobby_of(names)
  of(db, game)
}

type Name = List<Piece> where it.size <= 4

test "a name is shown as it looks, with its place just if that could confuse" (
  a: Name,
  b: Name,
  c: Name,
) {
  // A name was never allowed to be blank, so each ends in a mark that can't be seen.
  typed = [copy a, copy b, copy c].map(name => name.map(piece => piece.typed).join("") + "\u{200e}")
  looks = [a, b, c].map(name => name.map(piece => piece.looks).join("").words().list().join(" "))
  for seat, shown in shown_for(typed) {
    look = looks[seat]
    confuses = looks.count(other => other.equals_no_case_ascii(look)) > 1
      or look is "" | "You"
      or look.has('#')
    expect shown == if confuses { "{look} #{seat + 1}".trim() } else { look }
  }
}

// These are Unicode's Bidi_Control characters, and the controls that end a paragraph.
fn can_reorder(letter: Char) -> Bool {
  Int(letter) is 0x61c | 0x200e | 0x200f | 0x202a..=0x202e | 0x2066..=0x2069 | 0x1c..=0x1e
}

test "no invisible character hides a namesake, passes for a name or reorders what's around it" {
  set_time_limit(120s)
  for code in 0..0xe1000 {
    mark = Char.of(code) else continue
    if not unicode.is_default_ignorable(mark) and not can_reorder(mark) { continue }
    shown = shown_for(["Sam", "{mark}Sa{mark}m {mark}", "You{mark}", "{mark}\u{200e}"])
    expect every seat, name in shown { name.ends_with("#{seat + 1}") }
    expect shown[3] == "#4" and not shown.join("").chars.list().any(can_reorder)
  }
}

test "a name keeps the invisible characters that shape its own letters and emoji" {
  names: List<Text> = [
    "\u{1f469}\u{200d}\u{1f680}",
    "Bo \u{2764}\u{fe0f}",
    "\u{645}\u{200c}\u{631}",
  ]
  expect shown_for(names) == names
}
