import sim
import ./gloss_helpers { entries_of, expect_whole, glosses, missing }

const sample_list = """
  sa = the
  miren = fox
  tolu = steal
  tolu = borrow
  ke'a = moon
  qa = fire
  Qa = water
  -an = PL
  -ek = PAST
  na- = not
  =ka = and
  """

test "punctuation and a sentence's capital don't hide a word" {
  expect glosses("“Sa miren!”\n(ke'a)…", sample_list) == ["the", "fox", "moon"]
}

test "words that differ only in case are kept apart" {
  expect glosses("qa Qa", sample_list) == ["fire", "water"]
}

test "a word is found if it's listed with a capital, or its accent was typed another way" {
  expect unexplained("kuri khu\u{302}m", word_list.parse("Kuri = dog\nkhûm = sky")).is_empty()
}

test "a word that's listed twice has both meanings" {
  expect glosses("tolu", sample_list) == ["steal / borrow"]
}

test "affixes are found in order, with hyphens or without" {
  expect glosses(each("namirenanek", "na-miren-an-ek"), sample_list) == ["not-fox-PL-PAST"]
  expect glosses("miren=ka qa-miren-an", sample_list) == ["fox-and", "fire-fox-PL"]
}

const lookalikes = "tolu = steal; miren = fox; an = in; -an = PAST; ka = and; ka- = not; e = of;"
  + "-s = PL; -es = ACC; tolu-miren = thief"

test "an affix isn't taken for a word that's spelled like it, or split into others" {
  text = each("tolu-an ka-tolu miren-es", "toluan katolu mirenes", "Tolu-an Ka-tolu Miren-es")
  expect glosses(text, lookalikes) == ["steal-PAST", "not-steal", "fox-ACC"]
  expect missing(text, lookalikes).is_empty()
}

test "a word that's spelled like an affix is still found, and a listed compound is one part" {
  text = "ka an miren-tolu tolu-miren-es"
  expect glosses(text, lookalikes) == ["and", "in", "fox-steal", "thief-ACC"]
  expect missing(text, lookalikes).is_empty()
}

test "an affix may be inside a compound, and be listed with a sign or any hyphen" {
  list = "miren = fox; ketha = moon; -an = GEN; ka= = and; tol- = steal; \u{2013}ek = PAST"
  text = "miren-an-ketha ka=miren tol-ek tolek"
  expect glosses(text, list) == ["fox-GEN-moon", "and-fox", "steal-PAST", "steal-PAST"]
  expect missing(text, list).is_empty()
  expect missing("miren-vorl-ketha an", list) == ["miren-vorl-ketha", "an"]
}

test "where readings tie, an affix wins and then the longer piece, going from the word's end" {
  expect glosses("ka-an", lookalikes) == ["and-PAST"]
  expect glosses("tol-an", "tol- = steal; an = in; -an = PAST") == ["steal-PAST"]
  expect glosses("sa-e-sa", "sa = the; e- = not; -e = GEN; e = of") == ["the-GEN-the"]
  expect glosses("mirenes", "mirene = vixen; -s = PL; miren = fox; -es = ACC") == ["fox-ACC"]
}

test "a listed part stays whole, even beside a compound that would save a piece" {
  expect glosses("tolu-mirenes", lookalikes) == ["thief-ACC"]
  expect glosses("tolu-mirenes", "{lookalikes}; mirenes = den") == ["steal-den"]
}

test "a stem is listed as a word or with a hyphen, and is joined to another only by a hyphen" {
  list = "miren = fox; ketha = moon; -an- = GEN; ka= = and; tol- = steal; -ek = PAST"
  expect glosses("miren-an-ketha miren-tol-ek", list) == ["fox-GEN-moon", "fox-steal-PAST"]
  for word in [
    "tol", "miren-tol", "ka-ek", "mirenketha", "miren=ketha", "mi-ren", "miren-anketha",
  ] {
    expect missing(word, list) == [word]
  }
}

test "an entry that ends in a hyphen may be a stem or a prefix, and one that ends in a sign is a prefix" {
  expect glosses("na-an", "na- = not; -an = PL") == ["not-PL"]
  expect missing("na-an", "na= = not; -an = PL") == ["na-an"]
}

test "an apostrophe at a word's edge is punctuation, unless it's listed or is a letter" {
  (text, list) = ("na-an qa' qa\u{2bc}", "na- = not; -an = PL; qa = spirit")
  expect glosses(text, list) == ["not-PL", "spirit", "?"]
  expect missing(text, list) == ["qa\u{2bc}"]
  expect glosses("qa' qa", "qa = spirit; qa' = ghost") == ["ghost", "spirit"]
}

test "affixes that differ only in case are kept apart, and a third case gets both meanings" {
  expect glosses("ka-tolu Ka-tolu KA-TOLU", "ka- = not; Ka- = again; tolu = steal")
    == ["not-steal", "again-steal", "not / again-steal"]
}

test "a dash in the list is found as it's written, or as a hyphen" {
  list = "miren = fox; \u{2013}an = PL; ka\u{2013}mu = sky"
  expect glosses("miren-an miren\u{2013}an ka-mu ka\u{2013}mu", list)
    == ["fox-PL", "fox-PL", "sky", "sky"]
}

test "a mark that the list uses as a letter isn't taken for punctuation" {
  entries = word_list.parse("ka = fire\nka: = water\n!xa = dog")
  expect gloss("ka: ka, (!xa).", entries)[0].map(it => it.gloss else "?")
    == ["water", "fire", "dog"]
}

const marked = "sa = the; miren = fox; tolu = steal; ketha = moon; ke = sky; a = of; 'sa = not"

test "any punctuation may be around a word, and any space, dash or comma between two" {
  first = "„sa miren“ ‘tolu’ miren—ketha sa\u{a0}ketha"
  second = "[sa] sa。 miren,tolu 'sa"
  expect glosses(first, marked) == ["the", "fox", "steal", "fox", "moon", "the", "moon"]
  expect glosses(second, marked) == ["the", "the", "fox", "steal", "not"]
  expect missing("{first}\n{second}", marked).is_empty()
}

test "an unlisted word is pointed out without its punctuation, and an apostrophe doesn't divide it" {
  expect missing("„vorl“ ke'a", marked) == ["vorl", "ke'a"]
}

test "a word that's listed with invisible characters before it is found anywhere on a line" {
  (word, list) = ("\u{200f}\u{ad}ka", "sa = the; \u{200f}\u{ad}ka = fire")
  expect glosses("sa {word}", list) == ["the", "fire"]
  expect glosses("{word} sa", list) == ["fire", "the"]
}

test "an affix that's written alone keeps its meaning, and a mark may be a word" {
  expect glosses("ka- tolu -an miren- (&)", "{lookalikes}; & = with")
    == ["not", "steal", "PAST", "fox", "with"]
}

const phrase_list = "sa = the; toki pona = good speech; ka mu = because; ka = I; mu = eat"

test "a listed phrase is glossed as one, and then word by word if that could be meant too" {
  expect gloss("Sa toki pona.", entries_of(phrase_list))[0].map(it => (it.shown, it.gloss else "?"))
    == [("Sa", "the"), ("toki pona.", "good speech")]
  expect missing("Sa toki pona.", phrase_list).is_empty()
  expect glosses("ka mu", phrase_list) == ["because / I eat"]
}

test "a phrase's words have to stand together on a line, with only spaces between" {
  expect glosses(each("ka, mu", "ka,mu", "ka\nmu", "ka (mu)", "ka—mu"), phrase_list) == ["I", "eat"]
  expect missing("sa toki", phrase_list) == ["toki"]
}

test "phrases that differ in case are kept apart, but the longest wins whatever its case" {
  list = "toki pona = good speech; Toki Pona = Toki Pona; toki pona mute = eloquence"
  expect glosses("toki pona Toki Pona Toki Pona mute", list)
    == ["good speech", "Toki Pona", "eloquence"]
}

test "a phrase may be listed with punctuation, and takes no affixes" {
  list = "{phrase_list}; ka mu? = why; sa, sa = so-so; -an = PAST"
  expect glosses("ka mu? sa, sa", list) == ["why / I eat", "so-so / the the"]
  expect glosses("ka mu-an", list) == ["I", "eat-PAST"]
}

test "a word that's listed with a comma is one word, and may have affixes" {
  list = "{phrase_list}; ka,mu = sky; -an = PL"
  expect glosses("ka,mu ka,mu-an sa—ka,mu,sa", list) == ["sky", "sky-PL", "the", "sky", "the"]
}

test "a word with three affixes at each end is explained" {
  list = "na- = A\nki- = B\nsu- = C\nmiren = fox\n-an = D\n-ek = E\n-ul = F"
  expect gloss("nakisumirenanekul", word_list.parse(list))[0][0].gloss == "A-B-C-fox-D-E-F"
}

test "an affix that's listed twice has both meanings" {
  expect gloss("mirena", word_list.parse("miren = fox\n-a = PL\n-a = ACC"))[0][0].gloss
    == "fox-PL / ACC"
}

test "a word is found whichever apostrophe was typed" {
  expect glosses("ke’a", sample_list) == ["moon"]
}

test "an affix alone doesn't explain a word" {
  expect glosses("vorlan an", sample_list) == ["?", "?"]
}

test "each unexplained word is listed once, and bare punctuation isn't a word" {
  expect unexplained("Vorl sa — vorl, mirenan dun.", word_list.parse(sample_list))
    == ["Vorl", "dun"]
}

test "affixes that match in endless ways don't stall it" {
  (word, list) = ("a".repeat(500), "-a = x; a- = y; - = z")
  expect missing("{word}b", list).size == 1
  expect glosses(word, list) == ["{"y{"-x".repeat(499)}".first_chars(200)}…"]
}

test "glossing keeps every letter and mark of any passage" (text: Text, list: Text) {
  expect_whole(text, list)
}

test "a pasted file's byte order mark isn't part of its first word" {
  expect gloss("\u{feff}sa", []).flat_map(line => line.map(token => token.shown)) == ["sa"]
}

// No affix is part of another, or of a stem, so a word that's built from these has one reading.
const prefixes: List<Text> = ["bi", "do", "fu", "!g"]
const stems: List<Text> = ["ka", "ka:", "!xa", ".ix", "x'x", "q?"]
const suffixes: List<Text> = ["ly", "me", "np", "w:"]

type AffixCount = Int where 0 <= it <= 4

test "a word that's built from the list gets the meaning of each part" (
  before: AffixCount,
  after: AffixCount,
) {
  entries = prefixes.map(it => Entry { word: "{it}-", meaning: "<{it}>" })
    + stems.map(it => Entry { word: it, meaning: "<{it}>" })
    + suffixes.map(it => Entry { word: "-{it}", meaning: "<{it}>" })
  parts = List.filled_by(before, _ => sim.one_of(prefixes))
    + [sim.one_of(stems)]
    + List.filled_by(after, _ => sim.one_of(suffixes))
  word = parts.join(sim.one_of(["", "-"])).replace("'", sim.one_of(["'", "’"]))
  shown = "{sim.one_of(["", "“", "(“"])}{word}{sim.one_of(["", ",", "!”", "…”)"])}"
  expect gloss(shown, entries)[0][0].gloss == parts.map(it => "<{it}>").join("-")
  expect unexplained(shown, entries).is_empty()
}

const meaning_lengths: List<Int> = [1, 66, 99, 100, 198, 199, 200, 201, 1_500]

// A gloss may be long for any of these reasons, though none of its meanings is.
type Building = alone | listed_twice | compound | affixed | phrase

test "a gloss is whole up to 200 characters, and is otherwise its first 200 and an ellipsis" (
  building: Building,
  is_capitalized: Bool,
) {
  [a, b, c] = ["a", "ŋ", "𐑖"].map(letter => letter.repeat(sim.one_of(meaning_lengths))) else never
  (word, list, whole) = match building {
    :alone => ("ka", "ka = {c}", copy c)
    :listed_twice => ("ka", "ka = {a}\nka = {b}\nka = {c}", "{a} / {b} / {c}")
    :compound => ("ka-mi-ka", "ka = {b}\nmi = {c}", "{b}-{c}-{b}")
    :affixed => ("sukani", "su- = {a}\nka = {b}\n-ni = {c}", "{a}-{b}-{c}")
    :phrase => ("ka mi", "ka mi = {a}\nka = {b}\nmi = {c}", "{a} / {b} {c}")
  }

  shown = if is_capitalized { word.upper_ascii() } else { word }
  expected = if whole.char_count() <= 200 { whole } else { "{whole.first_chars(200)}…" }
  expect gloss(shown, word_list.parse(list))[0][0].gloss == expected
}
