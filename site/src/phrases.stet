// Finds the entries of a word list that take in several words of a line.
import ./dividing { Word }
import ./finder { Match }
import ./lexicon { Lexicon, Span }
import ./readings { Marks, Reading }

// A word on its line, and how it reads by itself. `gap` is the space before it, if it has one.
pub data Placed { gap: Text, word: Word, reading: Reading? }

// `marks` are those that it takes as letters, beyond what its words would.
pub data Phrase { word_count: Size, meaning: Text, marks: Marks }

// Returns, for each word of a line, the entries that begin there and take in later words too.
pub fn phrases_in(lexicon: Lexicon, line: [Placed]) -> List<List<Phrase>> {
  var letters = List<Char>(), spans = List<Span>(), word_ending_at = Map<Size, Size>()
  for i, Placed { gap, word, reading } in line {
    letters.extend(gap.char_list())
    var span = lexicon.spell(word, edit letters)

    // A phrase can't take for punctuation a mark that's a letter of its word. If this lexicon drops
    // that mark as invisible, the span may be left with nowhere to start or end.
    span.latest_start -= reading?.marks.before else 0
    span.earliest_end += reading?.marks.after else 0
    for end in span.earliest_end..=span.latest_end { word_ending_at[end] = i }
    spans.push(span)
  }

  matches = lexicon.finder.matches_in(letters)
  var phrases = List.filled(line.size, List<Phrase>())
  for i, span in spans {
    for start in span.earliest_start..=span.latest_start {
      for Match { end, index } in matches.get(start) else [] {
        last = word_ending_at.get(end) else continue
        if last <= i { continue }
        sense =
          lexicon.senses[index].first_where(it => it.role is :word | :lone_affix) else continue
        marks = Marks { before: span.latest_start - start, after: end - spans[last].earliest_end }
        phrases[i].push(Phrase { word_count: last - i + 1, meaning: sense.meaning, marks })
      }
    }
  }

  phrases
}
