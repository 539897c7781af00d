// Compares a passage's glosses with a plain model of how its phrases are found. There are few
// words, so that phrases often overlap.
import random
import ./gloss_helpers { expect_whole, glosses, pick }

// The list always has the first three. Only a phrase can explain the others.
const words: List<Text> = ["ka", "'ka", "mu", "vo", "!xa"]
const word_lines: List<Text> = ["ka = I", "'ka = not", "mu = eat"]
const meanings: List<Text> = ["I", "not", "eat", "?", "?"]

const spaces: List<Text> = [" ", " ", "  ", "\t", "\u{a0}", "\u{3000}"]
const breaks: List<Text> = [", ", ",", ". ", "—", "\n", " „", "“ "]

// A word is its position in `words`. `is_joined` says that only spaces come before it.
data Written { word: Int, is_joined: Bool }

// A phrase's meaning is its position in `phrases`.
fn plain_glosses(passage: [Written], phrases: [List<Int>]) -> List<Text> {
  if passage.is_empty() { return [] }
  for size in reverse 2..=passage.size {
    run = passage[..size]
    if not run[1..].all(it => it.is_joined) { continue }
    number = phrases.find(run.map(it => it.word)) else continue
    singly = run.map(it => copy meanings[it.word]).join(" ")
    gloss = if singly.has('?') { "{number}" } else { "{number} / {singly}" }
    return [gloss] + plain_glosses(passage[size..], phrases)
  }

  [copy meanings[passage[0].word]] + plain_glosses(passage[1..], phrases)
}

test "the earliest phrase wins, and then the longest, wherever only spaces divide its words" (
  seed: u32,
) {
  var rng = random.new(seed), phrases = List<List<Int>>(), lines = copy word_lines
  for _ in 0..rng.below(30) {
    phrase = List.filled_by(2 + rng.below(3), _ => rng.below(words.size))
    if phrases.has(phrase) { continue }
    lines.push(
      "{phrase.map(it => copy words[it]).join(pick(edit rng, [" ", "  ", "\u{a0}"]))} = {phrases.size}"
    )
    phrases.push(phrase)
  }

  passage =
    List.filled_by(30, _ => Written { word: rng.below(words.size), is_joined: rng.below(5) > 0 })
  var text = ""
  for Written { word, is_joined } in passage {
    if not text.is_empty() {
      text += pick(edit rng, if is_joined { spaces } else { breaks })
    }

    text += if rng.below(8) == 0 { words[word].upper_ascii() } else { words[word] }
  }

  expect glosses(text, lines.join("\n")) == plain_glosses(passage, phrases)
  expect_whole(text, lines.join("\n"))
}
