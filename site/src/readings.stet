// Reads a word as the stems and affixes of a word list. README.md gives the rules.
import ./dividing { Word }
import ./finder { Match }
import ./lexicon { Lexicon, Role, Sense, Span }
import ./shortening { shortened }

// What's written between two pieces of a word.
type Joint = nothing | hyphen | equals_sign

table joint_of(letter: Char?) -> Joint {
  some('-') => :hyphen
  some('=') => :equals_sign
  else      => :nothing
}

table can_follow(last: Role, joint: Joint, next: Role) -> Bool {
  :word or :bound_stem or :suffix | _        | :suffix     => true
  _                               | _        | :suffix     => false
  :margin                         | :nothing | _           => true
  _                               | _        | :lone_affix => false
  :prefix                         | _        | _           => true
  :word or :suffix                | :hyphen  | _           => true  // in a compound
  _                               | _        | _           => false
}

table can_end(last: Role) -> Bool {
  :word or :suffix or :lone_affix => true
  else                            => false
}

// What counts against a reading, with the worst first. A *part* is what lies between the writer's
// hyphens, or several of those if they're listed as a compound.
data Cost {
  marks_skipped: Int = 0,   // before its first piece
  splits: Int = 0,          // places where it divides a part that's listed
  separate_words: Int = 0,  // parts that it takes for a word, and not for an affix
  pieces: Int = 0,
}

Cost is Ordered

// The last piece of a reading that has come this far.
data Piece { sense: Sense, start: Size = 0, cost: Cost = Cost {}, previous: Frozen<Piece>? = none }

fn Piece.rank(self) -> (Cost, Int, Size) { (@cost, Int(@sense.role), @start) }

// How many of the marks on each side of a word are read as its letters.
pub data Marks { before: Int, after: Int }

pub fn Marks.count(self) -> Int { @before + @after }

pub data Reading { gloss: Text, marks: Marks }

// Goes through the word once. Wherever a piece can end, it keeps the best reading for each role.
pub fn explain(lexicon: Lexicon, word: Word) -> Reading? {
  var letters = List<Char>()
  Span { latest_start, earliest_end, .. } = lexicon.spell(word, edit letters)
  var ending_at = List.filled(letters.size + 1, List<Piece>())
  for at in 0..=latest_start { ending_at[at].push(margin(at)) }
  var listed_until = 0
  for start, matches in lexicon.finder.matches_in(letters) {
    if matches.is_empty() { continue }
    joint = joint_of(letters.get(start - 1))
    begins_part = start <= latest_start or joint is not :nothing
    leads = Role.all.map(role => best_lead(ending_at, start, joint, role))
    splits = if start < listed_until { 1 } else { 0 }
    for Match { end, index } in matches {
      is_part = begins_part and (end >= earliest_end or joint_of(letters[end]) is not :nothing)
      if is_part { listed_until = max(listed_until, end) }
      for sense in lexicon.senses[index] {
        lead = leads[Int(sense.role)] else continue
        is_separate = is_part and sense.role is :word
        cost = Cost {
          marks_skipped: lead.cost.marks_skipped,
          splits: lead.cost.splits + splits,
          separate_words: lead.cost.separate_words + if is_separate { 1 } else { 0 },
          pieces: lead.cost.pieces + 1,
        }

        // In a tie, the piece that's already there is the longer.
        edit rivals = ending_at[end]
        if rivals.any(it => it.sense.role == sense.role and it.cost <= cost) { continue }
        rivals.retain(it => it.sense.role != sense.role)
        rivals.push(Piece { sense, start, cost, previous: lead })
      }
    }
  }

  var readings = List<(Marks, Piece)>()
  for end in earliest_end..=letters.size {
    for piece in ending_at[end] {
      marks = Marks { before: latest_start - piece.cost.marks_skipped, after: end - earliest_end }
      if can_end(piece.sense.role) { readings.push((marks, piece)) }
    }
  }

  (marks, piece) = try readings.min_by(((marks, piece)) => (-marks.count(), piece.rank()))
  Reading { gloss: piece.gloss(), marks }
}

fn margin(marks_skipped: Int) -> Piece {
  Piece { sense: Sense { role: :margin, meaning: "" }, cost: Cost { marks_skipped } }
}

// Returns the best reading that a piece at `start` could go on from. `joint` is what's before it.
fn best_lead(ending_at: [List<Piece>], start: Size, joint: Joint, role: Role) -> Frozen<Piece>? {
  var leads = ending_at[start].filter(it => can_follow(it.sense.role, :nothing, role))
  if joint is not :nothing {
    leads.extend(ending_at[start - 1].filter(it => can_follow(it.sense.role, joint, role)))
  }

  Frozen.of(try leads.min_by(it => it.rank()))
}

fn Piece.gloss(self) -> Text {
  var meanings = List<Text>(), piece = copy self
  while piece.previous is some(previous) {
    meanings.push(piece.sense.meaning)
    piece = previous.value
  }

  shortened(meanings.reversed().join("-"))
}
