// Lines a passage's words up with its word list. "-an" in the list is a suffix, and "ka-" a prefix.
import ../../share/names { plain_spelling, with_plain_hyphens }
import ../../share/word_list { Entry }
import ./lexicon { Lexicon }

// `shown` is `word` with the punctuation around it. `gloss` is none if the list doesn't explain it.
pub data Token { shown: Text, word: Text, gloss: Text? }

// Returns the tokens on each line of a passage.
pub fn gloss(text: Str, entries: [Entry]) -> List<List<Token>> {
  exact = Lexicon(entries.map(entry => Entry { ..entry, word: with_plain_hyphens(entry.word) }))
  loose = Lexicon(entries.map(entry => Entry { ..entry, word: plain_spelling(entry.word) }))
  text.lines().map(line => line.words().list().map(shown => token_of(shown, exact, loose)))
}

// A word is tried as it's written first, since some languages tell "q" from "Q".
fn token_of(shown: Str, exact: Lexicon, loose: Lexicon) -> Token {
  bare = without_punctuation(shown)
  for word in spellings(shown, bare) {
    meaning =
      exact.explain(with_plain_hyphens(word)) else loose.explain(plain_spelling(word)) else continue
    return Token { shown, word, gloss: meaning }
  }

  Token { shown, word: bare, gloss: none }
}

// The mark next to a word may be one of its letters, as in "!xa" or "ka:", so that's tried first.
fn spellings(shown: Str, bare: Str) -> Set<Text> {
  if bare.is_empty() { return Set() }
  (before, rest) = shown.cut_text(bare)
  after = rest else panic("it's part of what's shown")
  first = punctuation.first_where(mark => before.ends_with(mark)) else ""
  last = punctuation.first_where(mark => after.starts_with(mark)) else ""
  Set.of(["{first}{bare}{last}", "{first}{bare}", "{bare}{last}", "{bare}"])
}

// Returns each word that the list doesn't explain, once.
pub fn unexplained(text: Str, entries: [Entry]) -> List<Text> {
  var seen = Set<Text>(), words = List<Text>()
  for line in gloss(text, entries) {
    for token in line {
      if token.gloss is none
          and not token.word.is_empty()
          and seen.add(plain_spelling(token.word)) {
        words.push(token.word)
      }
    }
  }

  words
}

// Apostrophes aren't here, since many invented languages use them as letters.
const punctuation: [Str] = [
  ".", ",", ";", ":", "!", "?", "¡", "¿", "(", ")", "\"", "“", "”", "«", "»", "…", "—", "–",
]

fn without_punctuation(shown: Str) -> Text {
  var word = shown
  while punctuation.filter_map(mark => word.strip_prefix(mark) else word.strip_suffix(mark)).first()
      is some(rest) {
    word = rest
  }

  word
}
