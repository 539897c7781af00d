// Which names and words read the same. Two entries for one language would look unrelated, so the
// catalog lists each name once.
import unicode

// Two names have the same key if they're spelled alike, apart from spaces, hyphens and dashes.
pub fn name_key(name: Str) -> Text {
  var closed_up = ""
  for c in name.chars {
    if not (c.is_space() or is_hyphen_or_dash(c)) { closed_up.push_char(c) }
  }

  plain_spelling(closed_up)
}

// This is the same for two texts that differ only in case, in the width of their spaces, in the
// shape of an apostrophe or a hyphen, or in characters that can't be seen.
pub fn plain_spelling(text: Str) -> Text {
  var visible = ""
  for c in text.chars {
    if not unicode.is_default_ignorable(c) { visible.push_char(plain_form(c)) }
  }

  unicode.name_key(unicode.words(visible).join(" "))
}

// Takes off one, whatever its shape.
pub fn without_leading_hyphen(word: Str) -> Str {
  first = word.first_chars(1)
  if first.chars.any(is_hyphen_or_dash) { word[first.size..] } else { word }
}

// Leaves dashes as they are.
pub fn with_plain_hyphens(text: Str) -> Text {
  var plain = ""
  for c in text.chars {
    plain.push_char(if is_hyphen(c) { '-' } else { c })
  }

  plain
}

fn plain_form(c: Char) -> Char {
  if is_apostrophe(c) { '\'' } else if is_hyphen(c) { '-' } else { c }
}

// Keyboards, phones and word processors put any of these for an apostrophe.
pub fn is_apostrophe(c: Char) -> Bool {
  match c {
    '\'' | '＇' | '‘' | '’' | '‛' | '❛' | '❜' | '′' | '\u{2035}' => true  // quotes and primes
    '`' | '´' | '\u{ff40}' | '\u{2ca}' | '\u{2cb}' | '\u{2f4}' => true  // accents with no letter
    '\u{2b9}' | '\u{2bb}'..='\u{2bf}' | '\u{2c8}' | 'Ꞌ' | 'ꞌ' => true  // letters, such as the okina
    '\u{374}' | '\u{384}' | '\u{1fef}' | '\u{1ffd}' => true  // Greek signs and accents
    '\u{1fbd}' | '\u{1fbf}' | '\u{1ffe}' => true  // Greek breathings
    '\u{55a}' | '\u{55d}' | '\u{5f3}' | '\u{7f4}' | '\u{7f5}' => true  // Armenian, Hebrew and N'Ko
    else => false
  }
}

// Unicode files the minus signs and the hyphen bullet apart from the rest.
pub fn is_hyphen_or_dash(c: Char) -> Bool {
  unicode.category(c) is :dash_punctuation or c is '\u{2d7}' | '\u{2043}' | '\u{2212}'
}

fn is_hyphen(c: Char) -> Bool { is_hyphen_or_dash(c) and not is_dash(c) }

// These are the long ones.
pub fn is_dash(c: Char) -> Bool {
  c is '‒'..='―' | '⸺' | '⸻' | '〜' | '〰' | '︱' | '︲' | '﹘'
}
