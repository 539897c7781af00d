// Who could go next in a relay, who can't and why, and whom the app suggests.
import time
import server/backend { Now, User }
import ./access
import ./kinship
import ./matching { can_take, is_eligible, knows_a_relative }
import ./planner
import ./relays { Player }
import ./state { State }

// The player knows the language `known`, which shares `ancestor` with the passage's. Any two of
// those three may be the same.
pub data Conflict { known: Text, ancestor: Text }

// This is all that others are told of someone's absences. The day is in UTC, and is none if they're
// away until the calendar ends.
pub data Away { free_from: time.Date? }

// A waiting player can take the next passage unless they have a conflict or are away.
pub data Candidate { player: Player, conflict: Conflict?, away: Away? = none }

pub data Lineup {
  // The author of the passage that's to be handed on next, who may still be writing it.
  latest: Player,
  suggested_id: Text?,       // This is none if nobody can take it.
  planned: List<Candidate>,  // These are in the order that would reach the most of them.
  left_out: List<Candidate>,
  // There's one just if some players are eligible, and all of them are away.
  free_first: Candidate?,
  may_hand_on: Bool,  // The passage is locked, nobody holds it, and the user may choose who does.

  // For a text that's being held, if the catalog has changed since it was handed over.
  holder_conflict: Conflict?,
}

// ## What a lineup has to say

// It's about the newest passage, and names that passage's language.
spec fn Lineup.follows_the_newest(self, db: State, relay_id: Text) -> Bool {
  db.is_newest(relay_id, @latest.id)
    and db.link(relay_id, @latest.id)?.language_id == @latest.language_id
}

// The suggested player is waiting, eligible and not away, and there's none only if nobody is.
spec fn Lineup.suggests_fairly(self, db: State, relay_id: Text, now: Moment) -> Bool {
  if @suggested_id is some(player_id) {
    can_take(db, relay_id, @latest.language_id, player_id, now)
  } else {
    every player_id: Text {
      not can_take(db, relay_id, @latest.language_id, player_id, now)
    }
  }
}

// With no suggestion, it names an eligible player to wait for, unless there's none.
spec fn Lineup.tells_away_from_ineligible(self, db: State, relay_id: Text) -> Bool {
  if @free_first is some(it) {
    @suggested_id is none and is_eligible(db, relay_id, @latest.language_id, it.player.id)
  } else {
    @suggested_id is not none or every player_id: Text {
      not is_eligible(db, relay_id, @latest.language_id, player_id)
    }
  }
}

// Each waiting player is listed once with their language, and has a conflict just if they know a
// relative of `language_id`. They're shown as away just if they are. Nobody else is listed.
spec fn lists_the_queue(
  listed: [Candidate],
  db: State,
  relay_id: Text,
  language_id: Text,
  now: Moment,
) -> Bool {
  (every it in listed {
    db.waiting.row((relay_id, it.player.id))?.language_id == it.player.language_id
      and (it.conflict is not none) == knows_a_relative(db, it.player.id, language_id)
      and (it.away is not none) == db.is_away(relay_id, it.player.id, now)
  })
    and (every player_id: Text {
      if db.waiting.row((relay_id, player_id)) is not none {
        any it in listed { it.player.id == player_id }
      }
    })
    and repeats_nobody(listed)
}

spec fn repeats_nobody(listed: [Candidate]) -> Bool {
  every i in 0..listed.size, j in 0..i { listed[j].player.id != listed[i].player.id }
}

// Nobody in the order knows a relative of the language that the player before them writes in.
spec fn can_be_followed(order: [Candidate], db: State) -> Bool {
  every i in 1..order.size {
    not knows_a_relative(db, order[i].player.id, order[i - 1].player.language_id)
  }
}

// The player is still writing, and knows a relative of the language that they were handed.
spec fn holds_a_relative(db: State, relay_id: Text, player_id: Text) -> Bool {
  turn = db.turns.row((relay_id, player_id)) else return false
  source_id = turn.source_id else return false
  source = db.turns.row((relay_id, source_id)) else return false
  turn.status == :writing and knows_a_relative(db, player_id, source.language_id)
}

// ## Working it out

// Returns none if the relay has ended.
export query next(user: User, db: State, now: Now, relay_id: Text) -> Lineup? {
  claim succeeds == db.relays.has(relay_id)
  claim if succeeds { (result is none) == db.has_ended(relay_id) }
  claim if succeeds and result is some(lineup) { lineup.follows_the_newest(db, relay_id) }
  claim if succeeds and result is some(lineup) { lineup.suggests_fairly(db, relay_id, now) }
  claim if succeeds and result is some(lineup) {
    lineup.suggested_id == lineup.planned.first()?.player.id
  }

  claim if succeeds and result is some(lineup) {
    lists_the_queue(lineup.planned + lineup.left_out, db, relay_id, lineup.latest.language_id, now)
  }

  claim if succeeds and result is some(lineup) and db.is_valid() {
    can_be_followed(lineup.planned, db)
  }

  claim if succeeds and result is some(lineup) {
    (lineup.holder_conflict is not none) == holds_a_relative(db, relay_id, lineup.latest.id)
  }

  claim if succeeds and result is some(lineup) { lineup.tells_away_from_ineligible(db, relay_id) }

  relay = access.relay(db, user, relay_id)
  if relay.ended_at is not none { return none }
  (latest_id, turn) = db.latest_turn(relay_id) else panic("the opening is only dropped at the end")
  candidates = candidates_for(user.id, db, relay_id, turn.language_id, now)
  planned = plan(db, candidates)
  prove if planned.is_empty() {
    every player_id: Text { not can_take(db, relay_id, turn.language_id, player_id, now) }
  }

  Lineup {
    latest: relays.player(user.id, db, latest_id, turn.language_id),
    suggested_id: matching.suggestion(
      db,
      relay_id,
      turn.language_id,
      now,
      planned.first()?.player.id,
    ),
    planned,
    left_out: candidates.filter(candidate => not planned.has(candidate)),
    free_first: if planned.is_empty() { free_first(candidates) } else { none },
    may_hand_on: turn.status == :passed and access.acts_for(user, relay, latest_id),
    holder_conflict: holder_conflict(db, relay_id, latest_id, turn),
  }
}

// Returns the player whom `next` would suggest for a passage in this language.
pub fn suggested_id(db: State, relay_id: Str, language_id: Str, now: Now) -> Text? {
  claim if result is some(player_id) {
    can_take(db, relay_id, language_id, player_id, now)
  } else {
    every player_id: Text { not can_take(db, relay_id, language_id, player_id, now) }
  }

  planned = plan(db, candidates_for("", db, relay_id, language_id, now))
  matching.suggestion(db, relay_id, language_id, now, planned.first()?.player.id)
}

fn candidates_for(
  viewer_id: Str,
  db: State,
  relay_id: Str,
  language_id: Str,
  now: Now,
) -> List<Candidate> {
  claim lists_the_queue(result, db, relay_id, language_id, now)

  db.queue_of(relay_id).map(((id, entrant)) => Candidate {
    player: relays.player(viewer_id, db, id, entrant.language_id),
    conflict: conflict(db, id, language_id),
    away: if db.would_miss_turn(relay_id, id, now) {
      Away { free_from: db.free_from(relay_id, id, now) }
    } else {
      none
    },
  })
}

// The candidates are in the queue's order, so a tie goes to the longest wait.
fn free_first(candidates: [Candidate]) -> Candidate? {
  claim if result is some(first) {
    candidates.has(first) and first.conflict is none
  } else {
    every it in candidates { it.conflict is not none }
  }

  candidates
    .filter(it => it.conflict is none)
    .min_by(it => (it.away?.free_from is none, it.away?.free_from?.day_number() else 0))
}

fn conflict(db: State, player_id: Str, language_id: Str) -> Conflict? {
  claim (result is not none) == knows_a_relative(db, player_id, language_id)

  clash = try matching.clash(db, player_id, language_id)
  Conflict {
    known: db.language_name(clash.known_id),
    ancestor: db.language_name(clash.ancestor_id),
  }
}

fn holder_conflict(db: State, relay_id: Str, player_id: Str, turn: state.Turn) -> Conflict? {
  if turn.status != :writing { return none }
  source = try db.turns.get((relay_id, try turn.source_id))
  conflict(db, player_id, source.language_id)
}

// The plan compares every two players, so it finds each one's families just once.
fn plan(db: State, candidates: [Candidate]) -> List<Candidate> {
  claim every it in result { candidates.has(it) }
  claim if repeats_nobody(candidates) { repeats_nobody(result) }
  claim if result.first() is some(first) {
    first.conflict is none and first.away is none
  } else {
    every it in candidates { it.conflict is not none or it.away is not none }
  }

  claim if kinship.has_no_loop(db.languages) { can_be_followed(result, db) }

  writes_in = candidates.map(it => kinship.family(db.languages, it.player.language_id))
  knows = candidates.map(it => families_known(db, it.player.id))
  order = planner.longest_order(
    candidates.size,
    first => candidates[first].conflict is none and candidates[first].away is none,
    (from, to) => not knows[to].has(writes_in[from]),
  )

  order.map(position => candidates[position])
}

// A player knows a relative of a language just if its root is among these.
fn families_known(db: State, player_id: Str) -> Map<Text, Text> {
  claim every language_id: Text, root: Text {
    if kinship.is_root_of(db.languages, language_id, root) {
      result.has(root) == knows_a_relative(db, player_id, language_id)
    }
  }

  prove every language_id: Text, root: Text, known_id: Text {
    if kinship.is_root_of(db.languages, language_id, root) {
      kinship.are_related(db.languages, known_id, language_id)
        == kinship.is_root_of(db.languages, known_id, root)
    }
  } by {
    kinship.relatives_share_a_root(db.languages, language_id, root, known_id)
  }

  matching.ancestors_known(db, player_id)
}
