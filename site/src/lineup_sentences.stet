// The sentences that say why a player can't go next, or why nobody can.
import locale
import ../../src/lineup { Away, Conflict, Lineup }

pub fn away_text(away: Away) -> Text {
  day = away.free_from else return "Away"
  "Away, and free from {locale.date(day)} (UTC)"
}

pub fn no_player_text(upcoming: Lineup) -> Text {
  if upcoming.free_first is some(first) {
    day = first.away?.free_from else return "Every eligible player is away."
    return "Every eligible player is away. {first.player.name} is free first, from {locale.date(day)} (UTC)."
  }

  if upcoming.left_out.is_empty() { return "No eligible player remains. Nobody is waiting." }
  "No eligible player remains. Everyone who is waiting knows {upcoming.latest.language} or a relative of it."
}

// Says how what someone knows is related to `language`, in words that can follow "knows".
pub fn conflict_text(conflict: Conflict, language: Str) -> Text {
  Conflict { known, ancestor } = conflict
  if known == language { return "{language} itself" }
  if known == ancestor { return "{known}, an ancestor of {language}" }
  if language == ancestor { return "{known}, a descendant of {language}" }
  "{known}, which shares the ancestor {ancestor} with {language}"
}

test "a conflict says how the two languages are related" {
  expect conflict_text(Conflict { known: "Oru", ancestor: "Oru" }, "Oru") == "Oru itself"
  expect conflict_text(Conflict { known: "Latin", ancestor: "Latin" }, "Velish")
    == "Latin, an ancestor of Velish"
  expect conflict_text(Conflict { known: "New Oru", ancestor: "Oru" }, "Oru")
    == "New Oru, a descendant of Oru"
}
