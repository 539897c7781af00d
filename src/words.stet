// A language's words, gathered from the word lists that the reader may see.
import fields
import unicode
import server/backend { User }
import ../share/names
import ../share/word_list { words_per_page }
import ./access
import ./state { State }

pub data RelayLink { key id: Text, title: Text }
pub data Meaning { key text: Text, relays: List<RelayLink> }
pub data Row { key word: Text, meanings: List<Meaning> }

pub Row is fields.Fields

// `rows` is one page of the words that match. `word_count` counts the others too.
pub data WordPage { rows: List<Row>, match_count: Size, word_count: Size }

// The word list of one passage.
pub data Source { relay: RelayLink, began_at: Moment, word_list: Text }

// Pages are numbered from 1. If there's no such page, this gives the nearest.
export query page(user: User, db: State, language_id: Text, search: Text, number: Int) -> WordPage {
  _ = access.language(db, user, language_id)
  page_of(sources_of(db, user, language_id), search, number)
}

// Gives them in the order that their relays were started.
pub fn sources_of(db: State, user: User, language_id: Str) -> List<Source> {
  db.turns
    .all_with_key(it => it.language, language_id)
    .keys()
    .filter_map(key => source(db, user, key.0, key.1))
    .sorted_by(it => it.began_at)
}

fn source(db: State, user: User, relay_id: Str, author_id: Str) -> Source? {
  list = try access.word_list(db, user, relay_id, author_id)
  relay = db.relays.get(relay_id) else panic("a relay is never removed")
  Source {
    relay: RelayLink { id: relay_id, title: relay.title },
    began_at: relay.began_at,
    word_list: list,
  }
}

// A language may have a great many words, so only those on the page get rows.
fn page_of(sources: [Source], search: Str, asked: Int) -> WordPage {
  (found, word_count) = matching_words(sources, search)
  number = asked.clamp(1, max(1, found.size.ceil_div(words_per_page)))
  start = (number - 1) * words_per_page
  shown = found[start..min(start + words_per_page, found.size)]
  WordPage { rows: rows_of(shown, sources), match_count: found.size, word_count }
}

// Returns the words that match, in order, and how many there are in all.
fn matching_words(sources: [Source], search: Str) -> (List<Text>, Size) {
  wanted = unicode.fold_simple(search)
  var matches = Map<Text, Bool>()  // in order of first use, which the sort keeps for a tie
  for source in sources {
    for entry in word_list.parse(source.word_list) {
      edit is_match = matches.get_or_insert(entry.word, false)
      is_match = is_match
        or unicode.fold_simple(entry.word).contains(wanted)
        or unicode.fold_simple(entry.meaning).contains(wanted)
    }
  }

  var found = List<Text>()
  for word, is_match in matches {
    if is_match { found.push(word) }
  }

  found.sort_by(word => unicode.fold_simple(names.without_leading_hyphen(word)))
  (found, matches.size)
}

fn rows_of(words: [Text], sources: [Source]) -> List<Row> {
  var uses = Map.of(words, word => (word, Map<Text, List<RelayLink>>()))
  for source in sources {
    for entry in word_list.parse(source.word_list) {
      if edit uses.get(entry.word) is some(meanings) {
        edit relays = meanings.get_or_insert(entry.meaning, [])
        if relays.last()?.id != source.relay.id { relays.push(source.relay) }
      }
    }
  }

  uses.map((word, meanings) => Row {
    word,
    meanings: meanings.map((text, relays) => Meaning { text, relays }),
  })
}
