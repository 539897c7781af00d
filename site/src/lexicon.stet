// Reads a word as the stems and affixes of a word list. README.md gives the rules.
import ../../share/names { is_dash }
import ../../share/word_list { Entry }
import ./finder { Finder, Match }

// What a line of the list lets a spelling be, in the order in which these win a tie.
type Role =
  | suffix      // listed as "-an" or "=an"
  | prefix      // as "ka-" or "ka="
  | word        // as "miren"
  | bound_stem  // as "tol-", so it needs a suffix
  | margin      // This isn't listed, but is what every reading starts from.

// What's written between two pieces of a word.
type Joint = nothing | hyphen | equals_sign

table joint_of(letter: Char?) -> Joint {
  some('-') => :hyphen
  some('=') => :equals_sign
  else      => :nothing
}

table can_follow(last: Role, joint: Joint, next: Role) -> Bool {
  :margin or :prefix | _        | :suffix => false
  _                  | _        | :suffix => true
  :margin            | :nothing | _       => true
  :prefix            | _        | _       => true
  :word or :suffix   | :hyphen  | _       => true  // A compound goes on to its next stem.
  _                  | _        | _       => false
}

table can_end(last: Role) -> Bool {
  :word or :suffix => true
  else             => false
}

data Sense { role: Role, meaning: Text }

// `senses` has those of each of the finder's spellings.
pub type Lexicon { finder: Finder, senses: List<List<Sense>> }

const joints = ascii_set("-=")

// The entries' hyphens have to be plain ones already.
pub fn Lexicon.new(entries: [Entry]) -> Lexicon {
  var listed = Map<Text, List<Sense>>()
  for Entry { word, meaning } in entries {
    hyphenated = dashes_as_hyphens(word)
    for spelling in Set.of([copy word, copy hyphenated]) {
      edit senses = listed.get_or_insert(spelling.trim_chars(joints), [])
      for role in roles_of(hyphenated) { add_sense(edit senses, role, meaning) }
    }
  }

  // Beside "ka", "ka-" can only have been meant as a prefix.
  senses = listed.values().map(all => {
    all.filter(it => it.role is not :bound_stem or not all.any(other => other.role is :word))
  })

  Lexicon { finder: Finder(listed.keys()), senses }
}

fn roles_of(word: Str) -> List<Role> {
  if word.starts_with("-") or word.starts_with("=") { return [:suffix] }
  if word.ends_with("-") { return [:prefix, :bound_stem] }
  if word.ends_with("=") { [:prefix] } else { [:word] }
}

// A word processor makes a dash of a hyphen, so an entry is found with either.
fn dashes_as_hyphens(word: Str) -> Text {
  var plain = ""
  for c in word.chars {
    plain.push_char(if is_dash(c) { '-' } else { c })
  }

  plain
}

// It keeps only what a gloss could show, since a word's gloss may be built from thousands of these.
fn add_sense(edit senses: List<Sense>, role: Role, meaning: Str) {
  if senses.find_where(it => it.role == role) is some(at) {
    senses[at].meaning = shortened("{senses[at].meaning} / {meaning}")
  } else {
    senses.push(Sense { role, meaning: shortened(meaning) })
  }
}

// A gloss is drawn each time that its word is used, so a long one could freeze the page.
const max_gloss_length = 200

fn shortened(meaning: Str) -> Text {
  start = meaning.first_chars(max_gloss_length)
  if start.size == meaning.size { meaning } else { "{start}…" }
}

// What counts against a reading, with the worst first. A *part* is what lies between the writer's
// hyphens, or several of those if they're listed as a compound.
data Cost {
  splits: Int = 0,          // places where it divides a part that's listed
  separate_words: Int = 0,  // parts that it takes for a word, and not for an affix
  pieces: Int = 0,
}

Cost is Ordered

// The last piece of a reading that has come this far.
data Piece { sense: Sense, start: Size = 0, cost: Cost = Cost {}, previous: Frozen<Piece>? = none }

fn Piece.rank(self) -> (Cost, Int, Size) { (@cost, Int(@sense.role), @start) }

// Goes through the word once. Wherever a piece can end, it keeps the best reading for each role.
pub fn Lexicon.explain(self, word: Str) -> Text? {
  letters = word.char_list()
  var ending_at = List.filled(letters.size + 1, List<Piece>())
  ending_at[0].push(Piece { sense: Sense { role: :margin, meaning: "" } })
  var listed_until = 0
  for start, matches in @finder.matches_in(letters) {
    if matches.is_empty() { continue }
    joint = joint_of(letters.get(start - 1))
    begins_part = start == 0 or joint is not :nothing
    leads = Role.all.map(role => best_lead(ending_at, start, joint, role))
    splits = if start < listed_until { 1 } else { 0 }
    for Match { end, index } in matches {
      is_part = begins_part and (end == letters.size or joint_of(letters[end]) is not :nothing)
      if is_part { listed_until = max(listed_until, end) }
      for sense in @senses[index] {
        lead = leads[Int(sense.role)] else continue
        is_separate = is_part and sense.role is :word
        cost = Cost {
          splits: lead.cost.splits + splits,
          separate_words: lead.cost.separate_words + if is_separate { 1 } else { 0 },
          pieces: lead.cost.pieces + 1,
        }

        keep_if_best(edit ending_at[end], Piece { sense, start, cost, previous: lead })
      }
    }
  }

  ending_at[letters.size].filter(it => can_end(it.sense.role)).min_by(it => it.rank())?.gloss()
}

// Returns the best reading that a piece at `start` could go on from. `joint` is what's before it.
fn best_lead(ending_at: [List<Piece>], start: Size, joint: Joint, role: Role) -> Frozen<Piece>? {
  var leads = ending_at[start].filter(it => can_follow(it.sense.role, :nothing, role))
  if joint is not :nothing {
    leads.extend(ending_at[start - 1].filter(it => can_follow(it.sense.role, joint, role)))
  }

  Frozen.of(try leads.min_by(it => it.rank()))
}

// In a tie, the one that came first is the longer.
fn keep_if_best(edit pieces: List<Piece>, take piece: Piece) {
  at = pieces.find_where(it => it.sense.role == piece.sense.role) else return pieces.push(piece)
  if piece.cost < pieces[at].cost { pieces[at] = piece }
}

fn Piece.gloss(self) -> Text {
  var meanings = List<Text>(), piece = copy self
  while piece.previous is some(previous) {
    meanings.push(piece.sense.meaning)
    piece = previous.value
  }

  shortened(meanings.reversed().join("-"))
}
