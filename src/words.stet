// A language's words, gathered from the word lists that the reader may see.
import fields
import unicode
import server/backend { User }
import ../share/characters
import ../share/word_list { words_per_page }
import ./access
import ./state { State }

pub data RelayLink { key id: Text, title: Text }
pub data Meaning { key text: Text, relays: List<RelayLink> }
pub data Row { key word: Text, meanings: List<Meaning> }

pub Row is fields.Fields

// `rows` is one page of the words that match. `word_count` counts the others too.
pub data WordPage { rows: List<Row>, match_count: Size, word_count: Size }

// The word list of one passage.
pub data Source { relay: RelayLink, began_at: Moment, word_list: Text }

// The saved word list of the turn `key`, if it's in that very language and the user may read it.
spec fn saved_source(db: State, user_id: Text, language_id: Text, key: (Text, Text)) -> Source? {
  if db.turns.row(key)?.language_id != language_id { return none }
  if not access.may_read(db, user_id, key.0, key.1) { return none }
  relay = try db.relays.row(key.0)
  passage = try db.written(key.0, key.1)
  Source {
    relay: RelayLink { id: key.0, title: relay.title },
    began_at: relay.began_at,
    word_list: passage.word_list,
  }
}

spec fn Source.has_line(self, word: Text, meaning: Text) -> Bool {
  any entry in word_list.parse(@word_list) { entry.word == word and entry.meaning == meaning }
}

// Pages are numbered from 1. If there's no such page, this gives the nearest.
export query page(user: User, db: State, language_id: Text, search: Text, number: Int) -> WordPage {
  claim succeeds == db.languages.has(language_id)

  // Each word and meaning is a line of such a list, in each relay that's linked.
  claim if succeeds {
    every row in result.rows, meaning in row.meanings {
      not meaning.relays.is_empty() and every link in meaning.relays {
        any key: (Text, Text) {
          saved_source(db, user.id, language_id, key) is some(source)
            and source.relay == link
            and source.has_line(row.word, meaning.text)
        }
      }
    }
  }

  _ = access.language(db, user, language_id)
  page_of(sources_of(db, user, language_id), search, number)
}

// Gives them in the order that their relays were started.
pub fn sources_of(db: State, user: User, language_id: Str) -> List<Source> {
  claim every source in result {
    any key: (Text, Text) { saved_source(db, user.id, language_id, key) == source }
  }

  // None is left out.
  claim if db.is_valid() {
    every key: (Text, Text) {
      if saved_source(db, user.id, language_id, key) is some(source) { result.has(source) }
    }
  }

  claim every i in 0..result.size, j in 0..i { result[j].began_at <= result[i].began_at }

  keys = db.turns.all_with_key(it => it.language, language_id).keys()
  prove every key: (Text, Text) {
    (db.turns.row(key)?.language_id == language_id) == keys.has(key)
  }

  keys.filter_map(key => source_in(db, user, key.0, key.1)).sorted_by(it => it.began_at)
}

fn source_in(db: State, user: User, relay_id: Str, author_id: Str) -> Source? {
  list = try access.word_list(db, user, relay_id, author_id)
  relay = db.relays.get(relay_id) else panic("a relay is never removed")
  Source {
    relay: RelayLink { id: relay_id, title: relay.title },
    began_at: relay.began_at,
    word_list: list,
  }
}

// A language may have a great many words, so only those on the page get rows.
fn page_of(sources: [Source], search: Str, asked: Int) -> WordPage {
  (found, word_count) = matching_words(sources, search)
  number = asked.clamp(1, max(1, found.size.ceil_div(words_per_page)))
  start = (number - 1) * words_per_page
  shown = found[start..min(start + words_per_page, found.size)]
  WordPage { rows: rows_of(shown, sources), match_count: found.size, word_count }
}

// Returns the words that match, in order, and how many there are in all.
fn matching_words(sources: [Source], search: Str) -> (List<Text>, Size) {
  wanted = unicode.fold_simple(search)
  var matches = Map<Text, Bool>()  // in order of first use, which the sort keeps for a tie
  for source in sources {
    for entry in word_list.parse(source.word_list) {
      edit is_match = matches.get_or_insert(entry.word, false)
      is_match = is_match
        or unicode.fold_simple(entry.word).contains(wanted)
        or unicode.fold_simple(entry.meaning).contains(wanted)
    }
  }

  var found = List<Text>()
  for word, is_match in matches {
    if is_match { found.push(word) }
  }

  found.sort_by(word => unicode.fold_simple(characters.without_leading_hyphen(word)))
  (found, matches.size)
}

// For each word, the relays that used each of its meanings.
type Uses = Map<Text, Map<Text, List<RelayLink>>>

spec fn is_used(sources: [Source], word: Text, meaning: Text, link: RelayLink) -> Bool {
  any source in sources { source.relay == link and source.has_line(word, meaning) }
}

spec fn all_come_from(sources: [Source], uses: Uses) -> Bool {
  every word, meanings in uses {
    every meaning, links in meanings {
      not links.is_empty() and every link in links { is_used(sources, word, meaning, link) }
    }
  }
}

fn rows_of(words: [Text], sources: [Source]) -> List<Row> {
  claim every row in result, meaning in row.meanings {
    not meaning.relays.is_empty()
      and every link in meaning.relays { is_used(sources, row.word, meaning.text, link) }
  }

  var uses: Uses = Map.of(words, word => (word, Map<Text, List<RelayLink>>()))
  for source in sources {
    invariant all_come_from(sources, uses)

    for entry in word_list.parse(source.word_list) {
      invariant all_come_from(sources, uses)

      if edit uses.get(entry.word) is some(meanings) {
        edit relays = meanings.get_or_insert(entry.meaning, [])
        if relays.last()?.id != source.relay.id { relays.push(source.relay) }
      }
    }
  }

  uses.map((word, meanings) => Row {
    word,
    meanings: meanings.map((text, relays) => Meaning { text, relays }),
  })
}
