// Lines a passage's words up with its word list. "-an" in the list is a suffix, and "ka-" a prefix.
import ../../share/names { plain_spelling }
import ../../share/word_list { Entry }

// `shown` is `word` with the punctuation around it. `gloss` is none if the list doesn't explain it.
pub data Token { shown: Text, word: Text, gloss: Text? }

// Returns the tokens on each line of a passage.
pub fn gloss(text: Str, entries: [Entry]) -> List<List<Token>> {
  exact = Lexicon(entries)
  loose = Lexicon(entries.map(entry => Entry { ..entry, word: plain_spelling(entry.word) }))
  text.lines().map(line => line.words().list().map(shown => token_of(shown, exact, loose)))
}

// A word is tried as it's written first, since some languages tell "q" from "Q".
fn token_of(shown: Str, exact: Lexicon, loose: Lexicon) -> Token {
  bare = without_punctuation(shown)
  for word in spellings(shown, bare) {
    meaning = exact.explain(word) else loose.explain(plain_spelling(word)) else continue
    return Token { shown, word, gloss: shortened(meaning) }
  }

  Token { shown, word: bare, gloss: none }
}

// A gloss is drawn each time that its word is used, so a long one could freeze the page.
const max_gloss_length = 200

fn shortened(meaning: Str) -> Text {
  start = meaning.first_chars(max_gloss_length)
  if start.size == meaning.size { meaning } else { "{start}…" }
}

// The mark next to a word may be one of its letters, as in "!xa" or "ka:", so that's tried first.
fn spellings(shown: Str, bare: Str) -> Set<Text> {
  if bare.is_empty() { return Set() }
  (before, rest) = shown.cut_text(bare)
  after = rest else panic("it's part of what's shown")
  first = punctuation.first_where(mark => before.ends_with(mark)) else ""
  last = punctuation.first_where(mark => after.starts_with(mark)) else ""
  Set.of(["{first}{bare}{last}", "{first}{bare}", "{bare}{last}", "{bare}"])
}

// Returns each word that the list doesn't explain, once.
pub fn unexplained(text: Str, entries: [Entry]) -> List<Text> {
  var seen = Set<Text>(), words = List<Text>()
  for line in gloss(text, entries) {
    for token in line {
      if token.gloss is none
          and not token.word.is_empty()
          and seen.add(plain_spelling(token.word)) {
        words.push(token.word)
      }
    }
  }

  words
}

// Apostrophes aren't here, since many invented languages use them as letters.
const punctuation: [Str] = [
  ".", ",", ";", ":", "!", "?", "¡", "¿", "(", ")", "\"", "“", "”", "«", "»", "…", "—", "–",
]

fn without_punctuation(shown: Str) -> Text {
  var word = shown
  while punctuation.filter_map(mark => word.strip_prefix(mark) else word.strip_suffix(mark)).first()
      is some(rest) {
    word = rest
  }

  word
}

type Lexicon {
  stems: Map<Text, Text> = Map(),
  prefixes: Map<Text, Text> = Map(),
  suffixes: Map<Text, Text> = Map(),
}

fn Lexicon.new(entries: [Entry]) -> Lexicon {
  var lexicon = Lexicon {}
  for Entry { word, meaning } in entries {
    if (word.strip_prefix("-") else word.strip_prefix("=")) is some(suffix) {
      add_meaning(edit lexicon.suffixes, suffix, meaning)
    } else if word.strip_suffix("-") is some(prefix) {
      add_meaning(edit lexicon.prefixes, prefix, meaning)
    } else {
      add_meaning(edit lexicon.stems, word, meaning)
    }
  }

  lexicon
}

// It keeps only what a gloss could show, since a word's gloss may be built from thousands of these.
fn add_meaning(edit meanings: Map<Text, Text>, word: Str, meaning: Str) {
  all = if meanings.get(word) is some(other) { "{other} / {meaning}" } else { meaning }
  meanings[word] = shortened(all)
}

// Part of a word, with the glosses of the affixes that have been taken off each end.
data Reading { before: Text = "", stem: Text, after: Text = "" }

// A list with many short affixes could otherwise keep the page busy.
const max_readings = 64

// Takes off as few affixes as it can. What's left is tried once, in whichever order they came off.
fn Lexicon.explain(self, word: Str) -> Text? {
  var readings: List<Reading> = [Reading { stem: word }]
  var stems = Set<Text>()
  (prefixes, suffixes) = (found_in(word, @prefixes), found_in(word, @suffixes))
  for tried in 0..max_readings {
    reading = copy (try readings.get(tried))
    if @meaning_of(reading.stem) is some(meaning) {
      return "{reading.before}{meaning}{reading.after}"
    }

    if readings.size >= max_readings { continue }
    for shorter in shorter_readings(reading, prefixes, suffixes) {
      if stems.add(shorter.stem) { readings.push(shorter) }
    }
  }

  none
}

// So that a long list is gone through once for a word, and not for each of its readings.
fn found_in(word: Str, affixes: Map<Text, Text>) -> List<Entry> {
  var found = List<Entry>()
  for affix, meaning in affixes {
    if word.contains(affix) { found.push(Entry { word: affix, meaning }) }
  }

  found
}

// A compound such as "sun-dog" is explained if each of its parts is.
fn Lexicon.meaning_of(self, stem: Str) -> Text? {
  if @stems.get(stem) is some(meaning) { return meaning }
  var meanings = List<Text>()
  for part in stem.split('-') { meanings.push(try @stems.get(part)) }
  meanings.join("-")
}

// An affix may be written with its hyphen or without.
fn shorter_readings(reading: Reading, prefixes: [Entry], suffixes: [Entry]) -> List<Reading> {
  var found = List<Reading>()
  for Entry { word: suffix, meaning } in suffixes {
    rest = reading.stem.strip_suffix(suffix) else continue
    stem = rest.strip_suffix("-") else rest.strip_suffix("=") else rest
    found.push(Reading { ..reading, stem, after: "-{meaning}{reading.after}" })
  }

  for Entry { word: prefix, meaning } in prefixes {
    rest = reading.stem.strip_prefix(prefix) else continue
    found.push(Reading {
      ..reading,
      stem: rest.strip_prefix("-") else rest,
      before: "{reading.before}{meaning}-",
    })
  }

  found
}
