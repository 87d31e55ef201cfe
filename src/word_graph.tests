test "each listed word has the neighbors that going through the whole list finds" {
  set_time_limit(120s)
  for word in word_list.common_words {
    expect neighbors(word).sorted() == word_list.next_words(word, [])
  }
}

expect neighbors("ENVZ") == ["ENVY"] and neighbors("ENVY").is_empty()
