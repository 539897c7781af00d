// Builds passages from known words, and checks that each is found among any punctuation.
import sim
import unicode
import ../../share/word_list
import ./gloss_helpers { expect_whole, glosses }
import ./glossing

// Every character of Unicode that's of this kind.
fn characters(is_wanted: fn(Char) -> Bool) -> List<Text> {
  var found = List<Text>()
  for code in 0..=0x10ffff {
    if Char.of(code) is some(c) and is_wanted(c) { found.push("{c}") }
  }

  found
}

fn punctuation() -> List<Text> { characters(c => unicode.category(c).label.starts_with("P")) }

const spaces = characters(c => c.is_space()) + ["\u{200b}"]
const dashes: List<Text> = ["‒", "–", "—", "―", "⸺", "﹘", "〜", "--"]
const commas: List<Text> = [",", "،", "、", "，", "､", "﹐", "፣", "᠂"]

test "no punctuation in Unicode hides a word, or is taken for one" {
  for mark in punctuation() + ["`", "´", "<", ">", "|", "~", ".\u{200f}"] {
    text = "{mark}sa sa{mark} {mark}{mark}vorl{mark} {mark}"
    expect glosses(text, "sa = the")[..3] == ["the", "the", "?"]
    expect glossing.unexplained(text, word_list.parse("sa = the")) == ["vorl"]
  }
}

test "any punctuation is a letter where the list spells a word with it" {
  for mark in punctuation() {
    entries = word_list.parse("sa = the\n{mark}{mark}sa = not\nsa{mark}sa = all")
    tokens = glossing.gloss("{mark}{mark}sa sa{mark}sa sa", entries)[0]
    expect tokens.map(it => it.gloss else "?") == ["not", "all", "the"]
  }
}

const list = """
  sa = the
  'sa = not
  miren = fox
  -an = PL
  an = in
  ke = sky
  a = of
  ke'a = moon
  ka = fire
  ka:: = water
  *'xa = dog
  xe,lu = star
  """

// Each word, with its gloss.
const words: List<(Text, Text)> = [
  ("sa", "the"),
  ("'sa", "not"),
  ("’Sa", "not"),
  ("miren-an", "fox-PL"),
  ("-an", "PL"),
  ("an", "in"),
  ("ke’a", "moon"),
  ("ka", "fire"),
  ("Ka::", "water"),
  ("*'xa", "dog"),
  ("xe,lu", "star"),
  ("vorl", "?"),
  ("sa'ke", "?"),
  ("a´a", "?"),
  ("\u{2bb}ke", "?"),
  ("ka˩", "?"),
  ("🦊", "?"),
  ("sa.ka", "?"),
]

// None of these is a letter in the list.
const openings: List<Text> = ["", "", "„", "[", "¿(", "«", "「"]
const closings: List<Text> = ["", "", "“", "]", "。", "?!", "…»", ".’"]

type WordCount = Int where 1 <= it <= 8

test "each word of a passage gets its own gloss or is pointed out, whatever is between them" (
  count: WordCount,
) {
  chosen = List.filled_by(count, _ => sim.one_of(words))
  var text = ""
  for i, (word, _) in chosen {
    if i > 0 {
      text += sim.one_of(sim.one_of([spaces, dashes, commas, [", ", "— "]]))
    }

    opening = if text.ends_with("-") { "(" } else { sim.one_of(openings) }
    text += "{opening}{word}{sim.one_of(closings)}"
  }

  expect glosses(text, list) == chosen.map(it => it.1)
  expect Set.of(glossing.unexplained(text, word_list.parse(list)))
    == Set.of(chosen.filter(it => it.1 == "?").map(it => it.0))
  expect_whole(text, list)
}
