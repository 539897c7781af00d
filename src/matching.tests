import random
import sim
import ./kinship { catalog_of, romance }
import ./state { Title }

// Bo knows Spanish and Oru, and Bob knows Basque.
fn club() -> State {
  var db = State {
    languages: catalog_of([
      ("Latin", none),
      ("Spanish", "Latin"),
      ("Brithenig", "Latin"),
      ("Basque", none),
      ("Oru", none),
    ]),
  }

  db.known.put(("bo", "Oru"), Moment.epoch())
  db.known.put(("bo", "Spanish"), Moment.epoch())
  db.known.put(("bob", "Basque"), Moment.epoch())
  db
}

expect clash(club(), "bo", "Brithenig") == Clash { known_id: "Spanish", ancestor_id: "Latin" }
expect clash(club(), "bo", "Oru") == Clash { known_id: "Oru", ancestor_id: "Oru" }
expect clash(club(), "bo", "Basque") is none
expect clash(club(), "someone who lists nothing", "Latin") is none

// Returns the ancestor that keeps someone who knows `known_id` from being handed `language_id`.
fn shared_ancestor(known_id: Text, language_id: Text) -> Text? {
  var db = State { languages: romance() }
  db.known.put(("bo", known_id), Moment.epoch())
  clash(db, "bo", language_id)?.ancestor_id
}

test "sisters, cousins, a parent and the language itself all share an ancestor" {
  expect shared_ancestor("French", "Norman") == "Old French"
  expect shared_ancestor("French", "Spanish") == "Latin"
  expect shared_ancestor("Latin", "French") == "Latin"
  expect shared_ancestor("French", "Latin") == "Latin"
  expect shared_ancestor("Basque", "Basque") == "Basque"
}

test "two languages with no parent aren't related by that" {
  expect shared_ancestor("Basque", each("Latin", "French")) is none
}

// ## Large catalogs

// Each language's parent is one of the `reach` before it, so a small reach makes a deep family.
pub type Reach = Int where 1 <= it <= 20

// Has the families "a0" to "a399" and "b0" to "b399". Bo knows about half of the first.
pub fn large_club(reach: Reach, seed: u32) -> State {
  var rng = random.new(seed), pairs = List<(Title, Text?)>()
  for family in ["a", "b"] {
    for number in 0..400 {
      parent_id = if number == 0 {
        none
      } else {
        some("{family}{max(0, number - 1 - rng.below(reach))}")
      }

      pairs.push((Title.of("{family}{number}") else panic("too long"), parent_id))
    }
  }

  var db = State { languages: catalog_of(pairs) }
  for number in 0..400 {
    if rng.below(2) == 0 { db.known.put(("bo", "a{number}"), Moment.epoch()) }
  }

  db
}

// Returns how many times the whole catalog could be read for the cost of `work`. Reading a row
// copies it, so bytes measure that, and unlike time they're the same on every machine.
pub fn catalog_readings(db: State, work: fn()) -> Int {
  ids = db.languages.all().keys()
  sim.bytes_allocated(work) / sim.bytes_allocated(() => { _ = ids.map(id => db.languages.get(id)) })
}

test "looking for a clash costs a few readings of the catalog, whatever its shape" (
  reach: Reach,
  seed: u32,
) {
  db = large_club(reach, seed)
  expect catalog_readings(db, () => { _ = clash(db, "bo", each("a399", "b399")) }) <= 5
}
