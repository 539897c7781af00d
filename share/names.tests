import sim

// What a reader can tell apart in a name.
type Glyph = a | e | accented_e | apostrophe | hyphen

fn Glyph.spellings(self) -> List<Text> {
  match self {
    :a => ["a", "A"]
    :e => ["e", "E"]
    :accented_e => ["é", "É", "e\u{301}"]
    :apostrophe => ["'", "’", "‘", "\u{2bb}", "\u{2bc}"]
    :hyphen => ["-", "\u{2010}", "\u{2011}"]
  }
}

type Word = List<Glyph> where 1 <= it.size <= 3
type Words = List<Word> where 1 <= it.size <= 3

const gaps: List<Text> = [" ", "  ", "\u{a0}", "\t", "\n", "\u{3000}", " \u{200b} "]
const unseen: List<Text> = ["", "", "\u{ad}", "\u{200b}", "\u{200e}", "\u{feff}"]

// Types a name in one of the ways that read the same.
fn typed(words: Words) -> Text {
  var name = sim.one_of(gaps + unseen)
  for i, word in words {
    if i > 0 { name += sim.one_of(gaps) }
    for glyph in word { name += sim.one_of(glyph.spellings()) + sim.one_of(unseen) }
  }

  name + sim.one_of(gaps + unseen)
}

test "names have the same key exactly when they read the same" (first: Words, second: Words) {
  expect name_key(typed(first)) == name_key(typed(first))
  expect (name_key(typed(first)) == name_key(typed(second))) == (first == second)
}
