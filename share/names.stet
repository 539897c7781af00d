// Which names read the same. Two entries for one language would look unrelated, so the catalog
// lists each name once.
import unicode

// Two names have the same key if they differ only in case, in spacing, in the shape of an
// apostrophe or a hyphen, or in characters that can't be seen.
pub fn name_key(name: Str) -> Text {
  var visible = ""
  for c in name.chars {
    if not unicode.is_default_ignorable(c) { visible.push_char(plain_form(c)) }
  }

  unicode.name_key(unicode.words(visible).join(" "))
}

// Takes off one, whatever its shape.
pub fn without_leading_hyphen(word: Str) -> Str {
  first = word.first_chars(1)
  if first.chars.any(c => plain_form(c) == '-') { word[first.size..] } else { word }
}

// A phone or a word processor puts these in for the plain ones.
fn plain_form(c: Char) -> Char {
  match c {
    '‘' | '’' | '\u{2bb}' | '\u{2bc}' => '\''
    '\u{2010}' | '\u{2011}' => '-'
    else => c
  }
}
