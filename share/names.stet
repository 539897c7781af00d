// Which names read the same. Two entries for one language would look unrelated, so the catalog
// lists each name once.
import ./characters { is_hyphen_or_dash, plain_spelling }

// Two names have the same key if they're spelled alike, apart from spaces, hyphens and dashes.
pub fn name_key(name: Str) -> Text {
  var closed_up = ""
  for c in name.chars {
    if not (c.is_space() or is_hyphen_or_dash(c)) { closed_up.push_char(c) }
  }

  plain_spelling(closed_up)
}
