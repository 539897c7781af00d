// Reads a word as the stems and affixes of a word list.
import ./dividing { Word }
import ./finder { Match }
import ./lexicon { Lexicon, Role, Sense, Span }
import ./shortening { shortened }

// How many of the marks on each side of a word are read as its letters.
pub data Marks { before: Int, after: Int }

pub fn Marks.count(self) -> Int { @before + @after }

pub data Reading { gloss: Text, marks: Marks }

// Returns the best reading of a word, or none if the list doesn't explain it.
pub fn explain(lexicon: Lexicon, word: Word) -> Reading? {
  var letters = List<Char>()
  span = lexicon.spell(word, edit letters)
  choose(search(lexicon, letters, span), span)
}

// The last piece of a reading that has come this far, with the cost of all of it.
data Piece { sense: Sense, start: Size = 0, cost: Cost, previous: Frozen<Piece>? = none }

// ## Which readings there are

// What's written between two pieces of a word.
type Joint = nothing | hyphen | equals_sign

table joint_of(letter: Char?) -> Joint {
  some('-') => :hyphen
  some('=') => :equals_sign
  else      => :nothing
}

table can_follow(last: Role, joint: Joint, next: Role) -> Bool {
  :word or :bound_stem or :suffix | _        | :suffix     => true
  _                               | _        | :suffix     => false
  :margin                         | :nothing | _           => true
  _                               | _        | :lone_affix => false
  :prefix                         | _        | _           => true
  :word or :suffix                | :hyphen  | _           => true  // in a compound
  _                               | _        | _           => false
}

table can_end(last: Role) -> Bool {
  :word or :suffix or :lone_affix => true
  else                            => false
}

// ## Which is best

// What counts against a reading, by README.md's rules. The first field that differs decides. A
// *part* is what lies between the writer's hyphens, or several of those that are listed as one.
data Cost {
  marks_skipped: Int,       // before the first piece
  splits: Int = 0,          // Rule 1: a part that's listed isn't split.
  separate_words: Int = 0,  // Rule 2: a part is an affix, and not a separate word.
  pieces: Int = 0,          // Rule 3: there are as few as can be.
}

Cost is Ordered

// The lowest wins. Rule 4: a tie goes by the last piece's role, and then to the longer piece.
// `best_lead` has settled what comes before that piece in the same way.
fn Piece.rank(self) -> (Cost, Int, Size) { (@cost, Int(@sense.role), @start) }

// Returns the cost of a reading once it has one more piece.
fn Cost.with_piece(self, role: Role, is_whole_part: Bool, splits_listed_part: Bool) -> Cost {
  Cost {
    marks_skipped: @marks_skipped,
    splits: @splits + if splits_listed_part { 1 } else { 0 },
    separate_words: @separate_words + if is_whole_part and role is :word { 1 } else { 0 },
    pieces: @pieces + 1,
  }
}

// Of the readings that finish the word, those that take the most marks as letters come first.
fn choose(ending_at: [List<Piece>], span: Span) -> Reading? {
  var finished = List<(Marks, Piece)>()
  for end in span.earliest_end..=span.latest_end {
    for piece in ending_at[end] {
      before = span.latest_start - piece.cost.marks_skipped
      marks = Marks { before, after: end - span.earliest_end }
      if can_end(piece.sense.role) { finished.push((marks, piece)) }
    }
  }

  (marks, piece) = try finished.min_by(((marks, piece)) => (-marks.count(), piece.rank()))
  Reading { gloss: piece.gloss(), marks }
}

fn Piece.gloss(self) -> Text {
  var meanings = List<Text>(), piece = copy self
  while piece.previous is some(previous) {
    meanings.push(piece.sense.meaning)
    piece = previous.value
  }

  shortened(meanings.reversed().join("-"))
}

// ## Finding them

// Goes through the word once. Wherever a piece can end, it keeps the best reading for each role.
fn search(lexicon: Lexicon, letters: [Char], span: Span) -> List<List<Piece>> {
  var ending_at = List.filled(letters.size + 1, List<Piece>())
  for at in 0..=span.latest_start { ending_at[at].push(margin(at)) }

  var listed_until = 0  // the end of the furthest listed part so far
  for start, matches in lexicon.finder.matches_in(letters) {
    if matches.is_empty() { continue }
    joint = joint_of(letters.get(start - 1))
    begins_part = start <= span.latest_start or joint is not :nothing
    splits_listed_part = start < listed_until
    leads = Role.all.map(role => best_lead(ending_at, start, joint, role))
    for Match { end, index } in matches {
      is_whole_part =
        begins_part and (end >= span.earliest_end or joint_of(letters[end]) is not :nothing)
      if is_whole_part { listed_until = max(listed_until, end) }
      for sense in lexicon.senses[index] {
        lead = leads[Int(sense.role)] else continue
        cost = lead.cost.with_piece(sense.role, is_whole_part, splits_listed_part)
        keep_if_best(edit ending_at[end], lead, sense, start, cost)
      }
    }
  }

  ending_at
}

fn margin(marks_skipped: Int) -> Piece {
  Piece { sense: Sense { role: :margin, meaning: "" }, cost: Cost { marks_skipped } }
}

// Returns the best reading that a piece at `start` could go on from. `joint` is what's before it.
fn best_lead(ending_at: [List<Piece>], start: Size, joint: Joint, role: Role) -> Frozen<Piece>? {
  var leads = ending_at[start].filter(it => can_follow(it.sense.role, :nothing, role))
  if joint is not :nothing {
    leads.extend(ending_at[start - 1].filter(it => can_follow(it.sense.role, joint, role)))
  }

  Frozen.of(try leads.min_by(it => it.rank()))
}

// `rivals` end where the new piece does. They began earlier, so they win a tie as the longer.
fn keep_if_best(
  edit rivals: List<Piece>,
  lead: Frozen<Piece>,
  sense: Sense,
  start: Size,
  cost: Cost,
) {
  for edit rival in rivals {
    if rival.sense.role != sense.role { continue }
    if cost < rival.cost { rival = Piece { sense, start, cost, previous: lead } }
    return
  }

  rivals.push(Piece { sense, start, cost, previous: lead })
}
