// With so few letters, spellings often overlap, or lie inside each other.
type Letter = a | b | eng
type Spelling = List<Letter> where it.size <= 5

fn typed(letters: [Letter]) -> Text { letters.map(it => ["a", "b", "ŋ"][Int(it)]).join("") }

test "it finds each spelling just where a plain search does" (
  drawn: List<Spelling>,
  text: List<Letter>,
) {
  var spellings = List<Text>()
  for spelling in Set.of(drawn.map(it => typed(it))) { spellings.push(spelling) }
  var expected = List.filled(text.size, List<Match>())
  for start in 0..text.size {
    for end in start + 1..=text.size {
      index = spellings.find(typed(text[start..end])) else continue
      expected[start].push(Match { end, index })
    }
  }

  expect Finder(spellings).matches_in(typed(text).char_list()) == expected
}
