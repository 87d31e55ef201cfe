test "a draw is from the words that share no position and have five ways in" {
  set_time_limit(120s)
  expected = word_list.common_words.filter(word => {
    words.shared_positions(word, "COLD").is_empty() and word_list.next_words(word, []).size >= 5
  })

  expect choices("COLD") == expected
  for rolled in [0, 1, expected.size - 1, expected.size, roll_limit - 1] {
    expect destination("COLD", rolled) == expected[rolled % expected.size]
  }
}

// A start rules out one letter in each position, which at worst is the commonest there.
test "every starting word leaves hundreds to draw from" {
  pool = word_list.common_words.filter(word => word_graph.neighbors(word).size >= 5)
  ruled_out = [0, 1, 2, 3].sum(at => {
    List.filled_by(26, letter => pool.count(word => word[at] == 65 + letter)).max() else 0
  })

  expect pool.size - ruled_out >= 200
}
