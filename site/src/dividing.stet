// Divides a passage's words from each other, and from their punctuation.
import unicode
import ../../share/characters { is_apostrophe, is_dash, is_hyphen_or_dash }

// `before` and `after` are the marks around it, some of which the list may use as letters. If it's
// nothing but marks, they're all in `before`.
pub data Word { before: Text, letters: Text, after: Text }

pub fn Word.new(shown: Str) -> Word {
  (before, rest) = unicode.split_prefix_where(shown, is_mark)
  (letters, after) = unicode.split_suffix_where(rest, is_mark)
  Word { before, letters, after }
}

pub fn Word.shown(self) -> Text { "{@before}{@letters}{@after}" }

// `run` has no spaces. It's divided after a dash or a comma, wherever both sides have letters.
pub fn divided(run: Str) -> List<Word> {
  var words = List<Word>(), start: Size = 0, end: Size? = none, has_letters = false
  for (at, c) in unicode.char_indices(run) {
    if not is_mark(c) {
      if end.take() is some(cut) {
        words.push(Word(run[start..cut]))
        start = cut
      }

      has_letters = true
    } else if has_letters and (divides(c) or (c == '-' and run[at - 1] == '-')) {
      end = at + "{c}".size
    }
  }

  words.push(Word(run[start..]))
  words
}

// Most symbols aren't marks, since an invented language may write with them, or mark tones by them.
// Nor is an apostrophe that Unicode calls a letter, such as the okina.
fn is_mark(c: Char) -> Bool {
  unicode.category(c).label.starts_with("P")
    or c is '<' | '>' | '|' | '~'
    or is_hyphen_or_dash(c)
    or (is_apostrophe(c) and not unicode.is_letter(c))
    or unicode.is_default_ignorable(c)
}

const commas = ",،、，､﹐﹑︐︑߸፣᠂᠈⹁꓾꘍꛵"
const zero_width_space = '\u{200b}'

fn divides(c: Char) -> Bool {
  is_dash(c) or commas.chars.any(it => it == c) or c == zero_width_space
}
