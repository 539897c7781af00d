// Measures how far a story has drifted, by the words that its plain versions have in common.
import unicode

// These survive any retelling in English, so counting them would flatter a relay.
const small_words: [Str] = [
  "a", "an", "and", "are", "as", "at", "be", "but", "by", "for", "from", "had", "has", "he", "her",
  "his", "i", "in", "is", "it", "its", "of", "on", "or", "she", "so", "that", "the", "their",
  "they", "this", "to", "was", "were", "with",
]

// Returns each word but the small ones once, in lower case, in the order that they first appear.
fn words_of(text: Str) -> Set<Text> {
  var spaced = ""
  for c in unicode.lower(text).replace("’", "'").chars {
    spaced.push_char(if unicode.is_word_char(c) or c == '\'' { c } else { ' ' })
  }

  var words = Set<Text>()
  for quoted in spaced.words() {
    opened = quoted.strip_prefix("'") else quoted
    word = opened.strip_suffix("'") else opened
    if not word.is_empty() and not small_words.has(word) { _ = words.add(word) }
  }

  words
}

// Returns how many of the different words in `earlier` are also in `later`, as a percentage that's
// rounded down, so that 100 means all of them.
pub fn percent_kept(earlier: Str, later: Str) -> Int {
  (before, after) = (words_of(earlier), words_of(later))
  if before.size == 0 { return 100 }
  var kept = 0
  for word in before {
    if after.has(word) { kept += 1 }
  }

  100 * kept / before.size
}

// Returns the words that are in every version.
pub fn survivors(versions: [Text]) -> List<Text> {
  word_sets = versions.map(words_of)
  var found = List<Text>()
  for word in word_sets.first() else return [] {
    if word_sets.all(words => words.has(word)) { found.push(word) }
  }

  found
}

expect percent_kept("The fox stole the moon.", "the MOON, the moon!") == 33
expect percent_kept("one two three", "one two") == 66
expect percent_kept("It’s a 'fox'.", "it's a fox") == 100
expect percent_kept("…", "anything") == 100
expect survivors(["The fox and the moon", "The fox, a sun", "The moon fox"]) == ["fox"]
expect survivors([]).is_empty()
