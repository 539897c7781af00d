// Compares a word's gloss with a plain model, which tries every way to build it from the list. The
// words have just two letters, so that most can be read in several ways.
import random
import ./gloss_helpers { glosses, pick }

// `bound` is a stem that's listed as "tol-". They're in the order in which they win a tie.
type Use = suffix | prefix | word | bound

data Listed { spelling: Text, use: Use, meaning: Text }
data Part { listed: Listed, start: Int, end: Int }

const spellings: List<Text> = ["a", "b", "aa", "ab", "ba", "bb", "aba", "bab", "a-b", "b-a", "ab-a"]

const list_hyphens: List<Text> = [
  "-",
  "-",
  "\u{2011}",
  "\u{2013}",
  "\u{2014}",
  "\u{2212}",
  "\u{ff0d}",
]

const text_hyphens: List<Text> = ["-", "-", "\u{2010}", "\u{2011}", "\u{ff0d}"]

// Returns a list's lines, and what each lets its spelling be. A line's meaning is its number.
fn random_list(edit rng: random.Rng) -> (List<Text>, List<Listed>) {
  var lines = List<Text>(), all = List<Listed>()
  for spelling in spellings {
    var forms = List<(Text, List<Use>)>()
    is_word = rng.below(3) == 0
    if is_word { forms.push((spelling, [:word])) }
    if rng.below(3) == 0 {
      forms.push(("{pick(edit rng, ["-", "="])}{spelling}", [:suffix]))
    }

    match rng.below(8) {
      0 => forms.push(("{spelling}=", [:prefix]))
      1 | 2 => forms.push(("{spelling}-", if is_word { [:prefix] } else { [:prefix, :bound] }))
      else => {}
    }

    for (form, uses) in forms {
      meaning = "{lines.size}"
      lines.push("{form.replace("-", pick(edit rng, list_hyphens))} = {meaning}")
      all.extend(uses.map(use => Listed { spelling, use, meaning }))
    }
  }

  rng.shuffle(edit lines)
  (lines, all)
}

// Returns every run of listed spellings that makes up the word from `start` on.
fn spellings_of(word: Str, start: Int, list: [Listed]) -> List<List<Part>> {
  if start == word.size { return [[]] }
  list.filter(it => word[start..].starts_with(it.spelling)).flat_map(listed => {
    end = start + listed.spelling.size
    next = if word.get(end) == '-' { end + 1 } else { end }
    spellings_of(word, next, list).map(rest => [Part { listed, start, end }] + rest)
  })
}

// Each stem has its own prefixes and suffixes, and a hyphen comes before any further one's.
fn has_stems(parts: [Part]) -> Bool {
  if parts[0].listed.use is :suffix { return false }
  for i, part in parts {
    next = parts.get(i + 1)
    is_suffixed = next?.listed.use == Use.suffix
    fits = match part.listed.use {
      :prefix => next is not none and not is_suffixed
      :bound => is_suffixed
      :word | :suffix => is_suffixed or next?.start != part.end
    }

    if not fits { return false }
  }

  true
}

fn is_between_hyphens(word: Str, start: Int, end: Int) -> Bool {
  "-{word}"[start] == '-' and "{word}-"[end] == '-'
}

fn is_inside_listed_part(word: Str, at: Int, list: [Listed]) -> Bool {
  for start in 0..at {
    for end in at + 1..=word.size {
      is_listed = list.any(it => it.spelling == word[start..end])
      if is_listed and is_between_hyphens(word, start, end) { return true }
    }
  }

  false
}

fn plain_gloss(word: Str, list: [Listed]) -> Text {
  readings = spellings_of(word, 0, list).filter(has_stems)
  best = readings.min_by(
    parts => (
      parts.count(it => is_inside_listed_part(word, it.end, list)),
      parts.count(it => it.listed.use is :word and is_between_hyphens(word, it.start, it.end)),
      parts.size,
      parts.reversed().map(it => (Int(it.listed.use), it.start)),
    )
  )

  best?.map(it => it.listed.meaning).join("-") else "?"
}

test "a word gets the reading that the rules choose, and none if there's none" (seed: u32) {
  var rng = random.new(seed)
  (lines, list) = random_list(edit rng)
  for _ in 0..10 {
    word = List.filled_by(1 + rng.below(3), _ => pick(edit rng, spellings[..8])).join("-")
    typed = word.replace("-", pick(edit rng, text_hyphens))
    shown = if rng.below(4) == 0 { typed.upper_ascii() } else { typed }
    expect glosses(shown, lines.join("\n")) == [plain_gloss(word, list)]
  }
}
