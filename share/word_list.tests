test "the list is in order, so each of its words can be found" {
  for at in 1..common_words.size { expect common_words[at - 1] < common_words[at] }
  expect common_words.all(word => is_listed(word))
  expect not is_listed(each("AAAA", "COLX", "ZZZZ"))
}

test "the next words are one change away, and haven't been used" {
  expect next_words("QUIZ", []) == ["QUID", "QUIP", "QUIT"]
  expect next_words("QUIZ", ["QUIP", "COLD"]) == ["QUID", "QUIT"]
  expect next_words("ENVY", []).is_empty()
}
