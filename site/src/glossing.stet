// Lines a passage's words and phrases up with its word list.
import unicode
import ../../share/characters { plain_spelling }
import ../../share/word_list { Entry }
import ./dividing { Word }
import ./lexicon { Lexicon }
import ./phrases { Placed, phrases_in }
import ./readings { explain }
import ./shortening { shortened }

// `shown` is `word` with the punctuation around it. `gloss` is none if the list doesn't explain it.
pub data Token { shown: Text, word: Text, gloss: Text? }

// Returns the tokens on each line of a passage.
pub fn gloss(text: Str, entries: [Entry]) -> List<List<Token>> {
  lexicons = Lexicons { exact: Lexicon(entries, :exact), loose: Lexicon(entries, :loose) }
  text.lines()
    .map(line => lexicons.tokens_of(unicode.words(line).flat_map(run => lexicons.words_in(run))))
}

// What's written exactly as it's listed comes first, since some languages tell "q" from "Q". That
// gives way only to a match that takes in more of the passage.
data Lexicons { exact: Lexicon, loose: Lexicon }

// A dash or a comma is a letter too, if the list spells the word with it.
fn Lexicons.words_in(self, run: Str) -> List<Placed> {
  whole = @placed(Word(run), " ")
  if whole.reading is not none { return [whole] }
  words = dividing.divided(run)
  if words.size == 1 { return [whole] }
  List.filled_by(words.size, i => @placed(words[i], if i == 0 { " " } else { "" }))
}

fn Lexicons.placed(self, word: Word, gap: Str) -> Placed {
  exact = explain(@exact, word)
  has_marks = not word.before.is_empty() or not word.after.is_empty()
  loose = if exact is none or has_marks { explain(@loose, word) } else { none }
  reading = [exact, loose].filter_map(it => it).max_by(it => it.marks.count())
  Placed { gap, word, reading }
}

fn Lexicons.tokens_of(self, line: [Placed]) -> List<Token> {
  (exact, loose) = (phrases_in(@exact, line), phrases_in(@loose, line))
  var tokens = List<Token>(), at: Size = 0
  while line.get(at) is some(Placed { word, reading, .. }) {
    if (exact[at] + loose[at]).max_by(it => (it.word_count, it.marks.count())) is some(phrase) {
      tokens.push(phrase_token(line[at..at + phrase.word_count], phrase.meaning))
      at += phrase.word_count
    } else {
      tokens.push(Token { shown: word.shown(), word: word.letters, gloss: reading?.gloss })
      at += 1
    }
  }

  tokens
}

// If the list explains each of its words too, either could be meant.
fn phrase_token(words: [Placed], meaning: Str) -> Token {
  shown = words.map(it => "{it.gap}{it.word.shown()}").join("").trim_start()
  singly = words.filter_map(it => it.reading?.gloss)
  is_ambiguous = shown.has(' ') and singly.size == words.size
  gloss = if is_ambiguous { shortened("{meaning} / {singly.join(" ")}") } else { meaning }
  Token { shown, word: Word(shown).letters, gloss }
}

// Returns each word that the list doesn't explain, once.
pub fn unexplained(text: Str, entries: [Entry]) -> List<Text> {
  var seen = Set<Text>(), words = List<Text>()
  for line in gloss(text, entries) {
    for token in line {
      if token.gloss is none
          and not token.word.is_empty()
          and seen.add(plain_spelling(token.word)) {
        words.push(token.word)
      }
    }
  }

  words
}
