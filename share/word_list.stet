// A word list is typed or pasted as text, with a line for each word, such as "miren = fox".
import unicode

pub const words_per_page = 100  // in the table of a language's words

pub data Entry { word: Text, meaning: Text }

// Returns the position of the sign or tab that ends a line's word. A tab is what a spreadsheet
// pastes. A sign with space around it comes before a bare one, since linguists write a clitic as
// "=ka".
fn separator_in(line: Str) -> Int? {
  tab = line.find('\t')
  gap = "{line.replace("\t", " ")} ".find_bytes(" = ") else return tab else line.find('=')
  is_in_later_column = tab is some(at) and at < gap and not line[at..gap].is_blank()
  if is_in_later_column { tab } else { gap + 1 }
}

fn parse_line(typed: Str) -> Entry? {
  line = unicode.trim(typed)
  at = try separator_in(line)
  (word, meaning) = (unicode.trim(line[..at]), unicode.trim(line[at + 1..]))
  if word.is_blank() or meaning.is_blank() { return none }
  Entry { word, meaning }
}

// Leaves out any line that isn't an entry.
pub fn parse(text: Str) -> List<Entry> { text.lines().filter_map(parse_line) }

// Says what keeps the list from being fit to pass on, or returns none if it's fit.
pub fn problem(text: Str) -> Text? {
  if text.is_blank() {
    return "Add a word list, so that the next player can decipher your passage."
  }

  index = try text.lines().find_where(line => not line.is_blank() and parse_line(line) is none)
  "Line {index + 1} of the word list needs a word and its meaning, as in “miren = fox”."
}

expect parse("miren = fox\r\n\n-an=plural\ntolu\tsteal\n=ka = and = also") == [
  Entry { word: "miren", meaning: "fox" },
  Entry { word: "-an", meaning: "plural" },
  Entry { word: "tolu", meaning: "steal" },
  Entry { word: "=ka", meaning: "and = also" },
]

expect problem("miren = fox\n\ntolu = steal\n") is none
expect problem(" \n") is some(why) and why.starts_with("Add a word list")

expect problem("miren = fox\n\n{each("tolu", "tolu = ", " = steal")}") is some(why)
  and why.starts_with("Line 3 ")

test "a tab that only lines the list up isn't taken for a column" {
  line = each("miren\t=\tfox", "miren\t= fox", "\tmiren = fox", "miren = fox\t")
  expect parse(line) == [Entry { word: "miren", meaning: "fox" }]
}

expect parse("miren = fox\t(noun)") == [Entry { word: "miren", meaning: "fox\t(noun)" }]
expect problem("miren=ka =") is not none
