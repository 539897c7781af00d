import sim

const words: List<Text> = ["miren", "-an", "ka-", "sa miren", "ke'a", "=ka", "miren=ka"]
const meanings: List<Text> = ["fox", "to steal", "and = also", "fox\t(noun)", "1SG=ERG"]
const margins: List<Text> = ["", " ", "\t", " \t ", "\u{a0}"]
const gaps: List<Text> = [" ", "  ", "\t", " \t", "\t "]

// A line is typed with a sign or pasted as columns. The sign needs no gap unless there's another.
fn typed(word: Str, meaning: Str) -> Text {
  var between: List<Text> = ["{sim.one_of(gaps)}={sim.one_of(gaps)}"]
  if not meaning.is_empty() {
    between.push("\t")
    if not "{word}{meaning}".has('=') and not meaning.has('\t') {
      between.push("{sim.one_of(["", "\u{a0}"])}={sim.one_of(["", " ", "\u{a0}"])}")
    }
  }

  "{sim.one_of(margins)}{word}{sim.one_of(between)}{meaning}{sim.one_of(margins)}"
}

type Count = Int where 1 <= it <= 5

test "a list reads back as it was meant, however it's spaced" (count: Count) {
  entries =
    List.filled_by(count, _ => Entry { word: sim.one_of(words), meaning: sim.one_of(meanings) })
  list = entries.map(it => typed(it.word, it.meaning)).join(sim.one_of(["\n", "\r\n", "\n\t\n"]))
  expect parse(list) == entries and problem(list) is none
  expect problem("{list}\n{typed(sim.one_of(words), "")}") is not none
}

test "a list that's fit to pass on has an entry for each line with anything on it" (list: Text) {
  if problem(list) is none {
    expect parse(list).size == list.lines().count(it => not it.is_blank())
  }
}
