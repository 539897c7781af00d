// Lines a passage's words up with its word list.
import unicode
import ../../share/names { plain_spelling }
import ../../share/word_list { Entry }
import ./dividing { Word }
import ./lexicon { Lexicon, Reading }

// `shown` is `word` with the punctuation around it. `gloss` is none if the list doesn't explain it.
pub data Token { shown: Text, word: Text, gloss: Text? }

// Returns the tokens on each line of a passage.
pub fn gloss(text: Str, entries: [Entry]) -> List<List<Token>> {
  (exact, loose) = (Lexicon(entries, :exact), Lexicon(entries, :loose))
  text.lines().map(line => unicode.words(line).flat_map(run => tokens_in(run, exact, loose)))
}

// A dash or a comma is a letter too, if the list spells the word with it.
fn tokens_in(run: Str, exact: Lexicon, loose: Lexicon) -> List<Token> {
  whole = token_of(Word(run), exact, loose)
  if whole.gloss is not none { return [whole] }
  words = dividing.divided(run)
  if words.size == 1 { [whole] } else { words.map(word => token_of(word, exact, loose)) }
}

fn token_of(word: Word, exact: Lexicon, loose: Lexicon) -> Token {
  Token { shown: word.shown(), word: word.letters, gloss: reading_of(word, exact, loose)?.gloss }
}

// A word is read as it's written first, since some languages tell "q" from "Q". That gives way only
// to a reading that takes more of the marks beside it for letters.
fn reading_of(word: Word, exact: Lexicon, loose: Lexicon) -> Reading? {
  first = exact.explain(word) else return loose.explain(word)
  if word.before.is_empty() and word.after.is_empty() { return first }
  if loose.explain(word) is some(other) and other.marks.count() > first.marks.count() {
    other
  } else {
    first
  }
}

// Returns each word that the list doesn't explain, once.
pub fn unexplained(text: Str, entries: [Entry]) -> List<Text> {
  var seen = Set<Text>(), words = List<Text>()
  for line in gloss(text, entries) {
    for token in line {
      if token.gloss is none
          and not token.word.is_empty()
          and seen.add(plain_spelling(token.word)) {
        words.push(token.word)
      }
    }
  }

  words
}
