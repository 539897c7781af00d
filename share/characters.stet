// The many ways to type an apostrophe or a hyphen, and how text reads once those are made plain.
import unicode

// This is the same for two texts that differ only in case, in the width of their spaces, in the
// shape of an apostrophe or a hyphen, or in characters that can't be seen.
pub fn plain_spelling(text: Str) -> Text {
  var visible = ""
  for c in text.chars {
    if unicode.is_default_ignorable(c) { continue }
    visible.push_char(if is_apostrophe(c) { '\'' } else { plain_hyphen(c, is_hyphen) })
  }

  unicode.name_key(unicode.words(visible).join(" "))
}

// `is_replaced` says which shapes become "-", and is `is_hyphen` or `is_dash`.
pub fn with_plain_hyphens(text: Str, is_replaced: fn(Char) -> Bool) -> Text {
  var plain = ""
  for c in text.chars { plain.push_char(plain_hyphen(c, is_replaced)) }
  plain
}

fn plain_hyphen(c: Char, is_replaced: fn(Char) -> Bool) -> Char {
  if is_replaced(c) { '-' } else { c }
}

// Takes off one, whatever its shape.
pub fn without_leading_hyphen(word: Str) -> Str {
  first = word.first_chars(1)
  if first.chars.any(is_hyphen_or_dash) { word[first.size..] } else { word }
}

// Keyboards, phones and word processors put any of these for an apostrophe.
pub fn is_apostrophe(c: Char) -> Bool {
  match c {
    '\'' | '＇' | '‘' | '’' | '‛' | '❛' | '❜' | '′' | '\u{2035}' => true  // quotes and primes
    '`' | '´' | '\u{ff40}' | '\u{2ca}' | '\u{2cb}' | '\u{2f4}' => true  // accents with no letter
    '\u{2b9}' | '\u{2bb}'..='\u{2bf}' | '\u{2c8}' | 'Ꞌ' | 'ꞌ' => true  // letters, such as the okina
    '\u{374}' | '\u{384}' | '\u{1fef}' | '\u{1ffd}' => true  // Greek signs and accents
    '\u{1fbd}' | '\u{1fbf}' | '\u{1ffe}' => true  // Greek breathings
    '\u{55a}' | '\u{55d}' | '\u{5f3}' | '\u{7f4}' | '\u{7f5}' => true  // Armenian, Hebrew and N'Ko
    else => false
  }
}

// Unicode files the minus signs and the hyphen bullet apart from the rest.
pub fn is_hyphen_or_dash(c: Char) -> Bool {
  unicode.category(c) is :dash_punctuation or c is '\u{2d7}' | '\u{2043}' | '\u{2212}'
}

pub fn is_hyphen(c: Char) -> Bool { is_hyphen_or_dash(c) and not is_dash(c) }

// These are the long ones.
pub fn is_dash(c: Char) -> Bool {
  c is '‒'..='―' | '⸺' | '⸻' | '〜' | '〰' | '︱' | '︲' | '﹘'
}
