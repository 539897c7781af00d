// A gloss is drawn each time that its word is used, so a long one could freeze the page.

const max_gloss_length = 200

pub fn shortened(meaning: Str) -> Text {
  start = meaning.first_chars(max_gloss_length)
  if start.size == meaning.size { meaning } else { "{start}…" }
}
