// Lines a passage's words up with its word list. "-an" in the list is a suffix, and "ka-" a prefix.
import unicode
import ../../share/word_list { Entry }

// `shown` is `word` with the punctuation around it. `gloss` is none if the list doesn't explain it.
pub data Token { shown: Text, word: Text, gloss: Text? }

// Returns the tokens on each line of a passage.
pub fn gloss(text: Str, entries: [Entry]) -> List<List<Token>> {
  exact = Lexicon(entries)
  loose = Lexicon(entries.map(entry => Entry { ..entry, word: unicode.name_key(entry.word) }))
  text.lines().map(line => line.words().list().map(shown => token_of(shown, exact, loose)))
}

// A word is tried as it's written first, since some languages tell "q" from "Q".
fn token_of(shown: Str, exact: Lexicon, loose: Lexicon) -> Token {
  word = without_punctuation(shown)
  Token { shown, word, gloss: exact.explain(word) else loose.explain(unicode.name_key(word)) }
}

// Returns each word that the list doesn't explain, once.
pub fn unexplained(text: Str, entries: [Entry]) -> List<Text> {
  var seen = Set<Text>(), words = List<Text>()
  for line in gloss(text, entries) {
    for token in line {
      if token.gloss is none
          and not token.word.is_empty()
          and seen.add(unicode.name_key(token.word)) {
        words.push(token.word)
      }
    }
  }

  words
}

// Apostrophes aren't here, since many invented languages use them as letters.
const punctuation: [Str] = [
  ".", ",", ";", ":", "!", "?", "¡", "¿", "(", ")", "\"", "“", "”", "«", "»", "…", "—", "–",
]

fn without_punctuation(shown: Str) -> Text {
  var word = shown
  while punctuation.filter_map(mark => word.strip_prefix(mark) else word.strip_suffix(mark)).first()
      is some(rest) {
    word = rest
  }

  word
}

type Lexicon {
  stems: Map<Text, Text> = Map(),
  prefixes: List<Entry> = [],
  suffixes: List<Entry> = [],
}

fn Lexicon.new(entries: [Entry]) -> Lexicon {
  var lexicon = Lexicon {}
  for Entry { word, meaning } in entries {
    if (word.strip_prefix("-") else word.strip_prefix("=")) is some(suffix) {
      lexicon.suffixes.push(Entry { word: suffix, meaning })
    } else if word.strip_suffix("-") is some(prefix) {
      lexicon.prefixes.push(Entry { word: prefix, meaning })
    } else {
      lexicon.stems[word] = if lexicon.stems.get(word) is some(other) {
        "{other} / {meaning}"
      } else {
        meaning
      }
    }
  }

  lexicon
}

// Part of a word, with the glosses of the affixes that have been taken off each end.
data Reading { before: Text = "", stem: Text, after: Text = "" }

// A list with many short affixes could otherwise keep the page busy.
const max_readings = 40

// Takes off as few affixes as it can.
fn Lexicon.explain(self, word: Str) -> Text? {
  var readings: List<Reading> = [Reading { stem: word }]
  for tried in 0..max_readings {
    reading = copy (try readings.get(tried))
    if @meaning_of(reading.stem) is some(meaning) {
      return "{reading.before}{meaning}{reading.after}"
    }

    if readings.size < max_readings { readings.append(@shorter_readings(reading)) }
  }

  none
}

// A compound such as "sun-dog" is explained if each of its parts is.
fn Lexicon.meaning_of(self, stem: Str) -> Text? {
  if @stems.get(stem) is some(meaning) { return meaning }
  var meanings = List<Text>()
  for part in stem.split('-') { meanings.push(try @stems.get(part)) }
  meanings.join("-")
}

// An affix may be written with its hyphen or without.
fn Lexicon.shorter_readings(self, reading: Reading) -> List<Reading> {
  var found = List<Reading>()
  for suffix in @suffixes {
    rest = reading.stem.strip_suffix(suffix.word) else continue
    stem = rest.strip_suffix("-") else rest.strip_suffix("=") else rest
    found.push(Reading { ..reading, stem, after: "-{suffix.meaning}{reading.after}" })
  }

  for prefix in @prefixes {
    rest = reading.stem.strip_prefix(prefix.word) else continue
    found.push(Reading {
      ..reading,
      stem: rest.strip_prefix("-") else rest,
      before: "{reading.before}{prefix.meaning}-",
    })
  }

  found
}
