test "a word is four letters from A to Z, in any case" {
  expect parse(each("cold", " Cold ", "COLD", "\u{a0}cold\n")) == some("COLD")
  expect parse(each("", "col", "colds", "c0ld", "c ld", "café", "éé")) is none
}

test "warmth counts only letters that match in the same position" {
  expect warmth("COLD", "WARM") == 0
  expect warmth("STOP", "POTS") == 0
  expect warmth("CARD", "WARM") == 2
  expect warmth("NOON", "MOON") == 3
  expect warmth("WARM", "WARM") == 4
}

test "a move changes exactly one letter, and leaves the others in place" {
  expect is_one_change("COLD", each("BOLD", "CORD", "COLT"))
  expect not is_one_change("COLD", each("COLD", "CARD", "CLOD", "OLDS"))
}

expect shared_positions("CAL", "COLD") == [0, 2] and shared_positions("", "COLD").is_empty()
expect changed_position("COLD", "CORD") == 2
expect with_letter("COLD", 3, "t") == some("COLT")
expect with_letter("COLD", 0, each("Enter", "1", " ", "")) is none
