import calls { Edit }
import random
import test_tabs { BrowserTab, css }
import server/scenarios { anonymous, becomes_true, kill, start, wait }
import ./catalog_helpers { invent }
import ./club {
  Club, Member, dog, fox, new_club, numbered, numbered_list, play_out, the_admin, timed_club,
}
import ./languages { Details }
import ./main { play }

with scenarios

// Bo plays in Oru in two of Ann's relays. The Fox is started first, but his turn in it comes later,
// and so does its end. Returns the club, whose relay is The Fox, and the id of The Well.
fn after_two_relays() -> (Club, Text) {
  club = new_club()
  well = club.ann.start("The Well")
  play_out(
    club.ann,
    club.bo,
    well,
    "hemi = month\nPuka = Dog Star\npuka = dog\nama\twater\nama = water",
  )
  play_out(club.ann, club.bo, club.relay, "puka = dog\nnawa = took\nhemi = moon\n-ta = plural")
  (club, well)
}

fn read_page(reader: Member, language_id: Str, search: Str = "", number: Int = 1) -> WordPage {
  reader.client.send(Server.words.page(language_id, search, number))
}

fn WordPage.words(self) -> List<Text> { @rows.map(row => copy row.word) }

fn WordPage.lines(self) -> List<Text> {
  @rows.map(row => {
    meanings = row.meanings.map(it => "{it.text} ({it.relays.map(link => link.title).join(", ")})")
    "{row.word}: {meanings.join("; ")}"
  })
}

const oru_lines: List<Text> = [
  "ama: water (The Well)",
  "hemi: moon (The Fox); month (The Well)",
  "nawa: took (The Fox)",
  "puka: dog (The Fox, The Well)",
  "Puka: Dog Star (The Well)",
  "-ta: plural (The Fox)",
]

test "a language's words are gathered from its relays, in the order that those were started" {
  play(() => {
    (Club { bo, di, .. }, _) = after_two_relays()
    shown = read_page(di, bo.language_id)
    expect shown.lines() == oru_lines and shown.word_count == 6
    expect anonymous().send(Server.words.page(bo.language_id, "", 1)) fails e
      and e.kind is :signed_out
    expect read_page(di, "nothing") fails e and e.kind is :not_found
  })
}

test "no word comes from a parent, a daughter, or its inventor's other languages" {
  play(() => {
    (Club { ann, bo, di, .. }, _) = after_two_relays()
    orunic = Member { ..bo, language_id: invent(bo.client, "Orunic", bo.language_id) }
    expect read_page(di, orunic.language_id).word_count == 0
    play_out(ann, orunic, ann.start("The Owl"), "hem = moon")
    expect read_page(di, orunic.language_id).lines() == ["hem: moon (The Owl)"]
    expect read_page(bo, bo.language_id).lines() == oru_lines
    expect read_page(bo, ann.language_id).words() == ["-ek", "ketha", "miren", "sa", "tolu"]
  })
}

test "a language keeps its words when it's renamed, and the server is restarted" {
  play(() => {
    (Club { bo, di, .. }, _) = after_two_relays()
    was = bo.client.send(Server.languages.entry(bo.language_id)).details
    renaming = Edit.of(was, Details { ..was, name: "Old Oru" })
    _ = bo.client.send(Server.languages.update(bo.language_id, renaming))
    kill()
    start([])
    expect read_page(di, bo.language_id).lines() == oru_lines
  })
}

// ## Secrets

// Returns whether Bo's words are shown to Ann, Bo, Cy, Di and an admin. It's all of them or none.
fn who_sees_oru(club: Club) -> List<Bool> {
  [copy club.ann, copy club.bo, copy club.cy, copy club.di, the_admin()].map(reader => {
    shown = read_page(reader, club.bo.language_id)
    found = read_page(reader, club.bo.language_id, "moon")
    expect (shown.words(), shown.word_count, found.match_count) == ([], 0, 0)
      or (shown.words(), shown.word_count, found.match_count) == (["hemi", "nawa", "puka"], 3, 1)
    shown.word_count > 0
  })
}

test "until a relay ends, a passage's words are shown only to its author and whoever was handed it" {
  play(() => {
    club = new_club()
    Club { ann, bo, cy, di, relay } = copy club
    for player in [copy bo, copy cy, copy di] { player.sign_up(relay) }
    ann.pass(relay, fox, bo.id)
    bo.write(relay, dog)
    expect who_sees_oru(club) == [false, true, false, false, false]
    bo.pass(relay, dog, cy.id)
    expect who_sees_oru(club) == [false, true, true, false, false]
    cy.pass(relay, fox, di.id)
    expect who_sees_oru(club) == [false, true, true, false, false]
    ann.end(relay, di.id)
    expect who_sees_oru(club) == [true, true, true, true, true]
  })
}

type Ending = given_up | ran_out | cut_short

test "a draft's words stay with its author after the relay ends" {
  play(() => {
    club = timed_club()
    Club { ann, bo, cy, relay, .. } = copy club
    for player in [copy bo, copy cy] { player.sign_up(relay) }
    ann.pass(relay, fox, bo.id)
    bo.write(relay, dog)
    match each(Ending.given_up, Ending.ran_out, Ending.cut_short) {
      :given_up => {
        bo.drop(relay, bo.id)
        ann.end(relay, none)
      }
      :ran_out => {
        wait(73h)
        ann.end(relay, cy.id)
      }
      :cut_short => ann.end(relay, bo.id)
    }

    expect who_sees_oru(club) == [false, true, false, false, false]
  })
}

// ## Order, search and pages

// Each list is from its own relay, and they all have one title.
fn sources_with(lists: [Str]) -> List<Source> {
  List.filled_by(lists.size, i => Source {
    relay: RelayLink { id: "{i}", title: "Tale" },
    began_at: Moment.epoch(),
    word_list: lists[i],
  })
}

fn found_in(list: Str, search: Str) -> List<Text> {
  page_of(sources_with([list]), search, 1).words()
}

expect found_in("b = x\n-A = x\na = x\n\u{2011}a = x\n--b = x\n=c = x\na- = x", "")
  == ["--b", "=c", "-A", "a", "\u{2011}a", "a-", "b"]

expect found_in("zu = x\n\u{2013}ka = x\n\u{ff0d}ma = x\n-ta = x\nama = x\n\u{fe63}ba = x", "")
  == ["ama", "\u{fe63}ba", "\u{2013}ka", "\u{ff0d}ma", "-ta", "zu"]

expect found_in("Ŋo = x\nŋa = x\nŊa = x\nz = x\ná = x", "") == ["z", "á", "ŋa", "Ŋa", "Ŋo"]

expect found_in("Ŋa = x\nb = ÉTÉ", "ŋ") == ["Ŋa"] and found_in("Ŋa = x\nb = ÉTÉ", "été") == ["b"]
expect found_in("a = dog\nb = Dog Star\nc = star dog", "dog s") == ["b"]
expect found_in("-ta = plural\nta = sun", "-t") == ["-ta"]
expect found_in("má = sun\nma = moon", each("tale", "ma moon", "mamoon", "=", "mà")).is_empty()

test "meanings that differ in case are both given, and so are two relays with one title" {
  expect page_of(sources_with(["a = sun\na = Sun\na = sun", "a = sun\nunfinished ="]), "", 1)
      .lines()
    == ["a: sun (Tale, Tale); Sun (Tale)"]
}

test "a page that isn't there gives the nearest one" {
  (count, asked, first, last) = each(
    (250, 0, 1, 100),
    (250, Int.min_value(), 1, 100),
    (250, Int.max_value(), 201, 250),
    (200, 3, 101, 200),
    (101, 2, 101, 101),
    (0, 2, 1, 0),
  )
  expect page_of(sources_with([numbered_list(count)]), "", asked).words() == numbered(first, last)
}

// ## A plain model

// A line of the list in the relay that has this number.
data Use { relay: Int, word: Text, meaning: Text }

fn once_each(texts: [Text]) -> List<Text> {
  var found = List<Text>()
  for text in texts {
    if not found.has(text) { found.push(text) }
  }

  found
}

fn plain_rows(uses: [Use]) -> List<Row> {
  var left = once_each(uses.map(it => copy it.word)), rows = List<Row>()
  while left.min_by(it => (it.strip_prefix("-") else it).lower_ascii()) is some(word) {
    own = uses.filter(it => it.word == word)
    meanings = once_each(own.map(it => copy it.meaning)).map(text => {
      ids = once_each(own.filter(it => it.meaning == text).map(it => "{it.relay}"))
      Meaning { text, relays: ids.map(id => RelayLink { id, title: "Tale" }) }
    })

    rows.push(Row { word, meanings })
    left = left.filter(it => it != word)
  }

  rows
}

// There are few letters, so that spellings often repeat or tie.
fn random_spelling(edit rng: random.Rng, longest: Int) -> Text {
  letters = ["a", "A", "b", "B", "c", "-"]
  List.filled_by(1 + rng.below(longest), _ => letters[rng.below(letters.size)]).join("")
}

test "the pages of words agree with a plain model" (seed: u32) {
  var rng = random.new(seed), uses = List<Use>(), lists = List<Text>()
  for relay in 0..rng.below(5) {
    lines = List.filled_by(rng.below(150), _ => Use {
      relay,
      word: random_spelling(edit rng, 4),
      meaning: random_spelling(edit rng, 2),
    })

    lists.push(lines.map(it => "{it.word} = {it.meaning}").join("\n"))
    uses.extend(lines)
  }

  rows = plain_rows(uses)
  for search in ["", random_spelling(edit rng, 3)] {
    kept = rows.filter(row => {
      spellings = row.meanings.map(it => copy it.text) + [copy row.word]
      spellings.any(it => it.lower_ascii().contains(search.lower_ascii()))
    })

    for number in 1..=max(1, kept.size.ceil_div(100)) {
      expect page_of(sources_with(lists.map(it => it[..])), search, number) == WordPage {
        rows: kept[100 * (number - 1)..min(100 * number, kept.size)],
        match_count: kept.size,
        word_count: rows.size,
      }
    }
  }
}

// ## Through the page

fn open_language(reader: Member, language_id: Str) -> BrowserTab {
  reader.client.open_tab("/languages/{language_id}")
}

fn heading(tab: BrowserTab) -> Text { tab.texts(css("#words h3")).join("") }

fn words_in(tab: BrowserTab) -> List<Text> { tab.texts(css("#words td:first-child")) }

fn meanings_in(tab: BrowserTab) -> List<Text> { tab.texts(css("#words .meanings li")) }

test "someone who played in neither relay reads Oru's words, and follows their links"
    with test_tabs {
  play(() => {
    (Club { bo, di, relay, .. }, well) = after_two_relays()
    tab = open_language(di, bo.language_id)
    expect heading(tab) == "Words (6)"
    expect words_in(tab) == ["ama", "hemi", "nawa", "puka", "Puka", "-ta"]
    expect meanings_in(tab) == [
      "water The Well", "moon The Fox", "month The Well", "took The Fox", "dog The Fox, The Well",
      "Dog Star The Well", "plural The Fox",
    ]

    (title, id) = each(("The Fox", relay), ("The Well", well))
    tab.click(css("#words tr:nth-child(4) a", text: title))
    expect tab.address() == "/relays/{id}" and tab.texts(css("h1")) == [title]
  })
}

test "a search keeps whole rows, and doesn't count as knowing the language" with test_tabs {
  play(() => {
    (Club { bo, di, .. }, _) = after_two_relays()
    tab = open_language(di, bo.language_id)
    tab.type("Search the words", "MOON")
    expect words_in(tab) == ["hemi"] and meanings_in(tab) == ["moon The Fox", "month The Well"]
    tab.type("Search the words", "dog")
    expect words_in(tab) == ["puka", "Puka"] and heading(tab) == "Words (6)"
    tab.type("Search the words", "dog ")
    expect words_in(tab) == ["Puka"]
    tab.type("Search the words", "fox")
    expect words_in(tab).is_empty() and tab.is_visible("No word matches.")
    expect tab.is_focused("Search the words") and not tab.is_visible("No words yet.")
    tab.type("Search the words", "")
    expect words_in(tab).size == 6

    tab.reload()
    expect tab.texts(css(".speakers li")) == ["Bo"] and not tab.is_checked("I know this language")
  })
}

test "a daughter has no words yet, and a language that's nobody's invention has no such section"
    with test_tabs {
  play(() => {
    (Club { ann, bo, di, .. }, _) = after_two_relays()
    tab = open_language(di, invent(bo.client, "Orunic", bo.language_id))
    expect tab.is_visible("No words yet.") and words_in(tab).is_empty()
    tab.click(css(".descent a", text: "Oru"))
    tab.type("Search the words", "moon")
    tab.click(css("[role=treeitem]", text: "Velish Ann"))
    expect words_in(tab) == ["-ek", "ketha", "miren", "sa", "tolu"]
    tab.click(css("[role=treeitem]", text: "Proto-Oru"))
    expect tab.texts(css("article h2")) == ["Proto-Oru"] and tab.count(css("#words")) == 0
  })
}

test "250 words are shown 100 at a time, and a search looks through them all" with test_tabs {
  play(() => {
    Club { ann, cy, di, relay, .. } = new_club()
    play_out(ann, cy, relay, numbered_list(250))
    tab = open_language(di, cy.language_id)
    expect heading(tab) == "Words (250)" and words_in(tab) == numbered(1, 100)
    tab.type("Search the words", "w250")
    expect words_in(tab) == ["w250"]
    tab.type("Search the words", "")
    tab.click("Next page")
    expect words_in(tab) == numbered(101, 200)
    tab.click("Next page")
    expect words_in(tab) == numbered(201, 250) and tab.is_disabled("Next page")
    tab.type("Search the words", "THING")
    expect words_in(tab) == numbered(1, 100)
  })
}

test "a page that's open gains a relay's words as it ends, and not before" with test_tabs {
  play(() => {
    Club { ann, di, relay, .. } = new_club()
    ann.pass(relay, fox, none)
    tab = open_language(di, ann.language_id)
    expect tab.is_visible("No words yet.") and not tab.received_text().contains("miren")
    ann.end(relay, none)
    expect becomes_true(15s, () => heading(tab) == "Words (5)")
  })
}
