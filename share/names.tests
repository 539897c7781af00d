import sim
import unicode
import ./characters { without_leading_hyphen }

// What Unicode lists as confusable with an apostrophe, apart from ordinary letters such as the
// Hebrew yod, and with the half ring, the ornaments and the capital that pair with those.
pub const apostrophes = "'`´ʹʻʼʽʾʿˈˊ\u{02cb}˴\u{374}\u{384}՚՝׳\u{7f4}\u{7f5}\u{1fbd}\u{1fbf}\u{1fef}\u{1ffd}\u{1ffe}‘’‛′\u{2035}❛❜Ꞌꞌ＇\u{ff40}"

// Unicode files these three apart from its dashes.
const minus_signs = "\u{2d7}\u{2043}\u{2212}"

// What a reader can tell apart in a name.
type Glyph = a | e | accented_e | apostrophe

fn Glyph.spellings(self) -> List<Text> {
  match self {
    :a => ["a", "A"]
    :e => ["e", "E"]
    :accented_e => ["é", "É", "e\u{301}"]
    :apostrophe => apostrophes.char_list().map(c => "{c}")
  }
}

type Glyphs = List<Glyph> where 1 <= it.size <= 6

const gaps: List<Text> = [
  "",
  "",
  "",
  " ",
  "  ",
  "\u{a0}",
  "\t",
  "\n",
  "\u{3000}",
  "-",
  " - ",
  "\u{2011}",
  "–",
  "—",
  "\u{ad}",
  "\u{200b}",
  "\u{200e}",
  "\u{feff}",
]

// Types a name in one of the ways that read the same.
fn typed(glyphs: Glyphs) -> Text {
  var name = sim.one_of(gaps)
  for glyph in glyphs { name += sim.one_of(glyph.spellings()) + sim.one_of(gaps) }
  name
}

test "names have the same key exactly when they read the same" (first: Glyphs, second: Glyphs) {
  expect name_key(typed(first)) == name_key(typed(first))
  expect (name_key(typed(first)) == name_key(typed(second))) == (first == second)
}

test "in all of Unicode, a name ignores just the spaces and dashes, and has one apostrophe" {
  set_time_limit(2m)
  (closed_up, with_apostrophe) = (name_key("Navi"), name_key("Na'vi"))
  for code in 0..=0x10ffff {
    c = Char.of(code) else continue
    category = unicode.category(c)
    if category is :unassigned | :private_use { continue }
    is_dash = category is :dash_punctuation or minus_signs.contains("{c}")
    key = name_key("Na{c}vi")
    expect (key == closed_up) == (is_dash or c.is_space() or unicode.is_default_ignorable(c))
    expect (key == with_apostrophe) == apostrophes.contains("{c}")
    expect without_leading_hyphen("{c}ka") == if is_dash { "ka" } else { "{c}ka" }
  }
}
