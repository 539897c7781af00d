// A word list, indexed by spelling, with what each spelling may be in a word.
import ../../share/characters { is_dash, is_hyphen, plain_spelling, with_plain_hyphens }
import ../../share/word_list { Entry }
import ./dividing { Word }
import ./finder { Finder }
import ./shortening { shortened }

// What a line of the list lets a spelling be, in the order in which these win a tie.
pub type Role =
  | suffix      // listed as "-an" or "=an"
  | prefix      // as "ka-" or "ka="
  | word        // as "miren"
  | bound_stem  // as "tol-", so it needs a suffix
  | lone_affix  // an affix that's written by itself, just as it's listed
  | margin      // the punctuation that a reading starts after, if any

pub data Sense { role: Role, meaning: Text }

// How closely a passage has to match the list. The shape of a hyphen never matters.
pub type Strictness = exact | loose

fn Strictness.key(self, text: Str) -> Text {
  if self is :exact { with_plain_hyphens(text, is_hyphen) } else { plain_spelling(text) }
}

// `senses` has those of each of the finder's spellings.
pub type Lexicon {
  strictness: Strictness,
  pub readonly finder: Finder,
  pub readonly senses: List<List<Sense>>,
}

const joints = ascii_set("-=")

pub fn Lexicon.new(entries: [Entry], strictness: Strictness) -> Lexicon {
  var listed = Map<Text, List<Sense>>()
  for Entry { word, meaning } in entries {
    key = strictness.key(word)

    // A word processor makes a dash of a hyphen, so an entry is found with either.
    hyphenated = with_plain_hyphens(key, is_dash)
    for spelling in Set.of([key, copy hyphenated]) {
      for role in roles_of(hyphenated) {
        found_as = if role is :lone_affix { spelling[..] } else { spelling.trim_chars(joints) }
        add_sense(edit listed.get_or_insert(found_as, []), role, meaning)
      }
    }
  }

  // Beside "ka", "ka-" can only have been meant as a prefix.
  senses = listed.values().map(all => {
    all.filter(it => it.role is not :bound_stem or not all.any(other => other.role is :word))
  })

  Lexicon { strictness, finder: Finder(listed.keys()), senses }
}

fn roles_of(word: Str) -> List<Role> {
  if word.starts_with("-") or word.starts_with("=") { return [:suffix, :lone_affix] }
  if word.ends_with("-") { return [:prefix, :bound_stem, :lone_affix] }
  if word.ends_with("=") { [:prefix, :lone_affix] } else { [:word] }
}

// It keeps only what a gloss could show, since a word's gloss may be built from thousands of these.
fn add_sense(edit senses: List<Sense>, role: Role, meaning: Str) {
  if senses.find_where(it => it.role == role) is some(at) {
    senses[at].meaning = shortened("{senses[at].meaning} / {meaning}")
  } else {
    senses.push(Sense { role, meaning: shortened(meaning) })
  }
}

// Where a reading of a word may start and end. There's a choice if it has marks around it, since
// the list may use those as letters.
pub data Span { earliest_start: Int, latest_start: Int, earliest_end: Int, latest_end: Int }

// Adds a word to `letters` as the finder would have it, and returns where it is.
pub fn Lexicon.spell(self, word: Word, edit letters: List<Char>) -> Span {
  earliest_start = letters.size
  letters.extend(@strictness.key(word.before).char_list())
  latest_start = letters.size
  letters.extend(@strictness.key(word.letters).char_list())
  earliest_end = if word.letters.is_empty() { earliest_start } else { letters.size }
  letters.extend(@strictness.key(word.after).char_list())
  Span { earliest_start, latest_start, earliest_end, latest_end: letters.size }
}
