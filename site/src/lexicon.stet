// Finds the stems, affixes and phrases of a word list in a passage. README.md gives the rules.
import ../../share/characters { is_dash, is_hyphen, plain_spelling, with_plain_hyphens }
import ../../share/word_list { Entry }
import ./dividing { Word }
import ./finder { Finder, Match }

// What a line of the list lets a spelling be, in the order in which these win a tie.
type Role =
  | suffix      // listed as "-an" or "=an"
  | prefix      // as "ka-" or "ka="
  | word        // as "miren"
  | bound_stem  // as "tol-", so it needs a suffix
  | lone_affix  // an affix that's written by itself, just as it's listed
  | margin      // the punctuation that a reading starts after, if any

// What's written between two pieces of a word.
type Joint = nothing | hyphen | equals_sign

table joint_of(letter: Char?) -> Joint {
  some('-') => :hyphen
  some('=') => :equals_sign
  else      => :nothing
}

table can_follow(last: Role, joint: Joint, next: Role) -> Bool {
  :word or :bound_stem or :suffix | _        | :suffix     => true
  _                               | _        | :suffix     => false
  :margin                         | :nothing | _           => true
  _                               | _        | :lone_affix => false
  :prefix                         | _        | _           => true
  :word or :suffix                | :hyphen  | _           => true  // in a compound
  _                               | _        | _           => false
}

table can_end(last: Role) -> Bool {
  :word or :suffix or :lone_affix => true
  else                            => false
}

data Sense { role: Role, meaning: Text }

// How closely a passage has to match the list. The shape of a hyphen never matters.
pub type Matching = exact | loose

fn Matching.key(self, text: Str) -> Text {
  if self is :exact { with_plain_hyphens(text, is_hyphen) } else { plain_spelling(text) }
}

// `senses` has those of each of the finder's spellings.
pub type Lexicon { matching: Matching, finder: Finder, senses: List<List<Sense>> }

const joints = ascii_set("-=")

pub fn Lexicon.new(entries: [Entry], matching: Matching) -> Lexicon {
  var listed = Map<Text, List<Sense>>()
  for Entry { word, meaning } in entries {
    key = matching.key(word)

    // A word processor makes a dash of a hyphen, so an entry is found with either.
    hyphenated = with_plain_hyphens(key, is_dash)
    for spelling in Set.of([key, copy hyphenated]) {
      for role in roles_of(hyphenated) {
        found_as = if role is :lone_affix { spelling[..] } else { spelling.trim_chars(joints) }
        add_sense(edit listed.get_or_insert(found_as, []), role, meaning)
      }
    }
  }

  // Beside "ka", "ka-" can only have been meant as a prefix.
  senses = listed.values().map(all => {
    all.filter(it => it.role is not :bound_stem or not all.any(other => other.role is :word))
  })

  Lexicon { matching, finder: Finder(listed.keys()), senses }
}

fn roles_of(word: Str) -> List<Role> {
  if word.starts_with("-") or word.starts_with("=") { return [:suffix, :lone_affix] }
  if word.ends_with("-") { return [:prefix, :bound_stem, :lone_affix] }
  if word.ends_with("=") { [:prefix, :lone_affix] } else { [:word] }
}

// It keeps only what a gloss could show, since a word's gloss may be built from thousands of these.
fn add_sense(edit senses: List<Sense>, role: Role, meaning: Str) {
  if senses.find_where(it => it.role == role) is some(at) {
    senses[at].meaning = shortened("{senses[at].meaning} / {meaning}")
  } else {
    senses.push(Sense { role, meaning: shortened(meaning) })
  }
}

// A gloss is drawn each time that its word is used, so a long one could freeze the page.
const max_gloss_length = 200

pub fn shortened(meaning: Str) -> Text {
  start = meaning.first_chars(max_gloss_length)
  if start.size == meaning.size { meaning } else { "{start}…" }
}

// What counts against a reading, with the worst first. A *part* is what lies between the writer's
// hyphens, or several of those if they're listed as a compound.
data Cost {
  marks_skipped: Int = 0,   // before its first piece
  splits: Int = 0,          // places where it divides a part that's listed
  separate_words: Int = 0,  // parts that it takes for a word, and not for an affix
  pieces: Int = 0,
}

Cost is Ordered

// The last piece of a reading that has come this far.
data Piece { sense: Sense, start: Size = 0, cost: Cost = Cost {}, previous: Frozen<Piece>? = none }

fn Piece.rank(self) -> (Cost, Int, Size) { (@cost, Int(@sense.role), @start) }

// How many of the marks on each side of a word are read as its letters.
pub data Marks { before: Int, after: Int }

pub fn Marks.count(self) -> Int { @before + @after }

pub data Reading { gloss: Text, marks: Marks }

// Goes through the word once. Wherever a piece can end, it keeps the best reading for each role.
pub fn Lexicon.explain(self, word: Word) -> Reading? {
  var letters = List<Char>()
  Span { first, last, .. } = @spell(word, edit letters)
  var ending_at = List.filled(letters.size + 1, List<Piece>())
  for at in 0..=first { ending_at[at].push(margin(at)) }
  var listed_until = 0
  for start, matches in @finder.matches_in(letters) {
    if matches.is_empty() { continue }
    joint = joint_of(letters.get(start - 1))
    begins_part = start <= first or joint is not :nothing
    leads = Role.all.map(role => best_lead(ending_at, start, joint, role))
    splits = if start < listed_until { 1 } else { 0 }
    for Match { end, index } in matches {
      is_part = begins_part and (end >= last or joint_of(letters[end]) is not :nothing)
      if is_part { listed_until = max(listed_until, end) }
      for sense in @senses[index] {
        lead = leads[Int(sense.role)] else continue
        is_separate = is_part and sense.role is :word
        cost = Cost {
          marks_skipped: lead.cost.marks_skipped,
          splits: lead.cost.splits + splits,
          separate_words: lead.cost.separate_words + if is_separate { 1 } else { 0 },
          pieces: lead.cost.pieces + 1,
        }

        // In a tie, the piece that's already there is the longer.
        edit rivals = ending_at[end]
        if rivals.any(it => it.sense.role == sense.role and it.cost <= cost) { continue }
        rivals.retain(it => it.sense.role != sense.role)
        rivals.push(Piece { sense, start, cost, previous: lead })
      }
    }
  }

  var readings = List<(Marks, Piece)>()
  for end in last..=letters.size {
    for piece in ending_at[end] {
      marks = Marks { before: first - piece.cost.marks_skipped, after: end - last }
      if can_end(piece.sense.role) { readings.push((marks, piece)) }
    }
  }

  (marks, piece) = try readings.min_by(((marks, piece)) => (-marks.count(), piece.rank()))
  Reading { gloss: piece.gloss(), marks }
}

// A reading of a word starts from `start` to `first`, and ends from `last` to `end`.
data Span { start: Size, first: Size, last: Size, end: Size }

// Adds a word to `letters` as the finder would have it, and returns where it is.
fn Lexicon.spell(self, word: Word, edit letters: List<Char>) -> Span {
  start = letters.size
  letters.extend(@matching.key(word.before).char_list())
  first = letters.size
  letters.extend(@matching.key(word.letters).char_list())
  last = if word.letters.is_empty() { start } else { letters.size }
  letters.extend(@matching.key(word.after).char_list())
  Span { start, first, last, end: letters.size }
}

fn margin(marks_skipped: Int) -> Piece {
  Piece { sense: Sense { role: :margin, meaning: "" }, cost: Cost { marks_skipped } }
}

// Returns the best reading that a piece at `start` could go on from. `joint` is what's before it.
fn best_lead(ending_at: [List<Piece>], start: Size, joint: Joint, role: Role) -> Frozen<Piece>? {
  var leads = ending_at[start].filter(it => can_follow(it.sense.role, :nothing, role))
  if joint is not :nothing {
    leads.extend(ending_at[start - 1].filter(it => can_follow(it.sense.role, joint, role)))
  }

  Frozen.of(try leads.min_by(it => it.rank()))
}

fn Piece.gloss(self) -> Text {
  var meanings = List<Text>(), piece = copy self
  while piece.previous is some(previous) {
    meanings.push(piece.sense.meaning)
    piece = previous.value
  }

  shortened(meanings.reversed().join("-"))
}

// ## Phrases

// A word on its line, and how it reads by itself. `gap` is the space before it, if it has one.
pub data Placed { gap: Text, word: Word, reading: Reading? }

// `marks` are those that it takes as letters, beyond what its words would.
pub data Phrase { word_count: Size, meaning: Text, marks: Marks }

// Returns, for each word of a line, the entries that begin there and take in later words too.
pub fn Lexicon.phrases_in(self, line: [Placed]) -> List<List<Phrase>> {
  var letters = List<Char>(), spans = List<Span>(), word_ending_at = Map<Size, Size>()
  for i, Placed { gap, word, reading } in line {
    letters.extend(gap.char_list())
    span = @spell(word, edit letters)

    // A phrase can't take for punctuation a mark that's a letter of its word.
    (before, after) = (reading?.marks.before else 0, reading?.marks.after else 0)
    spans.push(Span { ..span, first: span.first - before, last: span.last + after })
    for end in span.last + after..=span.end { word_ending_at[end] = i }
  }

  matches = @finder.matches_in(letters)
  var phrases = List.filled(line.size, List<Phrase>())
  for i, span in spans {
    for start in span.start..=span.first {
      for Match { end, index } in matches.get(start) else [] {
        last = word_ending_at.get(end) else continue
        if last <= i { continue }
        sense = @senses[index].first_where(it => it.role is :word | :lone_affix) else continue
        marks = Marks { before: span.first - start, after: end - spans[last].last }
        phrases[i].push(Phrase { word_count: last - i + 1, meaning: sense.meaning, marks })
      }
    }
  }

  phrases
}
