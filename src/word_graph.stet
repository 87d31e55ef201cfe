// Which listed words are one change apart. A computer asks that of thousands of words in a turn, so
// this looks them up, where `word_list.next_words` goes through the whole list.
import ../share/word_list
import ../share/words { Word, word_size }

// The listed words that fit each pattern, such as C?LD.
const by_pattern: Map<Text, List<Word>> = group_by_pattern(word_list.common_words)

fn pattern(word: Word, at: Size) -> Text { "{word[..at]}?{word[at + 1..]}" }

fn group_by_pattern(listed: [Word]) -> Map<Text, List<Word>> {
  var groups = Map<Text, List<Word>>()
  for word in listed {
    for at in 0..word_size { groups.get_or_insert(pattern(word, at), []).push(word) }
  }

  groups
}

// The listed words that are one change from `word`, in no particular order.
pub fn neighbors(word: Word) -> List<Word> {
  var found = List<Word>()
  for at in 0..word_size {
    group = by_pattern.get(pattern(word, at)) else continue
    found.append(group.filter(other => other != word))
  }

  found
}
