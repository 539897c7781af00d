// What the tests of glosses share.
import random
import unicode
import ../../share/word_list { Entry }
import ./glossing

// In `list`, a semicolon ends a line too.
pub fn entries_of(list: Str) -> List<Entry> { word_list.parse(list.replace(";", "\n")) }

pub fn glosses(text: Str, list: Str) -> List<Text> {
  glossing.gloss(text, entries_of(list)).flat_map(line => line.map(token => token.gloss else "?"))
}

pub fn missing(text: Str, list: Str) -> List<Text> { glossing.unexplained(text, entries_of(list)) }

// Each line's tokens, read in order, have to give back its every run of characters between spaces.
pub fn expect_whole(text: Str, typed_list: Str) {
  lines = glossing.gloss(text, word_list.parse(typed_list))
  expect lines.size == text.lines().size
  for i, line in text.lines() {
    var shown = lines[i].flat_map(token => token.shown.split_text(" ").map(it => "{it}")).reversed()
    for run in unicode.words(line) {
      var rebuilt = ""
      while rebuilt.size < run.size and shown.pop() is some(next) { rebuilt += next }
      expect rebuilt == run
    }

    expect shown.is_empty()
  }
}

pub fn pick(edit rng: random.Rng, choices: [Text]) -> Text { choices[rng.below(choices.size)] }
