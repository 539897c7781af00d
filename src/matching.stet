// Who may be handed a passage in which language.
import server/backend { Now }
import ./kinship
import ./state { State }

// A player knows `known_id`, which shares the ancestor `ancestor_id` with a passage's language.
pub data Clash { known_id: Text, ancestor_id: Text }

pub spec fn knows_a_relative(db: State, player_id: Text, language_id: Text) -> Bool {
  any known_id: Text {
    db.known.contents().has((player_id, known_id))
      and kinship.are_related(db.languages, known_id, language_id)
  }
}

// Returns why a player can't be handed a passage in this language, or none if they can. It names
// the nearest ancestor that the language shares with any that they know.
pub fn clash(db: State, player_id: Text, language_id: Text) -> Clash? {
  claim (result is not none) == knows_a_relative(db, player_id, language_id)
  claim if result is some(it) {
    db.known.contents().has((player_id, it.known_id))
      and kinship.descends_from(db.languages, it.known_id, it.ancestor_id)
      and kinship.descends_from(db.languages, language_id, it.ancestor_id)
  }

  known = ancestors_known(db, player_id)
  ancestor_id = try kinship.lineage(db.languages, language_id).first_where(id => known.has(id))
  Clash { known_id: known[ancestor_id], ancestor_id }
}

// Maps each ancestor of a language that the player knows to such a language.
pub fn ancestors_known(db: State, player_id: Text) -> Map<Text, Text> {
  claim every elder, known_id in result {
    db.known.contents().has((player_id, known_id))
      and kinship.descends_from(db.languages, known_id, elder)
  }

  claim every known_id: Text, elder: Text {
    if db.known.contents().has((player_id, known_id))
        and kinship.descends_from(db.languages, known_id, elder) {
      result.has(elder)
    }
  }

  kinship.ancestry(db.languages, db.known.all().under(player_id).keys().map(key => key.1))
}

pub spec fn is_eligible(db: State, relay_id: Text, language_id: Text, player_id: Text) -> Bool {
  db.waiting.contents().has((relay_id, player_id))
    and not knows_a_relative(db, player_id, language_id)
}

pub spec fn can_take(
  db: State,
  relay_id: Text,
  language_id: Text,
  player_id: Text,
  now: Moment,
) -> Bool {
  is_eligible(db, relay_id, language_id, player_id) and not db.is_away(relay_id, player_id, now)
}

pub fn anyone_can_take(db: State, relay_id: Text, language_id: Text, now: Now) -> Bool {
  claim result == any player_id: Text { can_take(db, relay_id, language_id, player_id, now) }

  db.waiting.all().under(relay_id).keys().any(((_, player_id)) => {
    not db.would_miss_turn(relay_id, player_id, now) and clash(db, player_id, language_id) is none
  })
}
