import server/store
import ./state { Language, Title }

// Makes a catalog from pairs of a language and its parent, in which each id is the name.
pub fn catalog_of(pairs: [(Title, Text?)]) -> Languages {
  var languages: Languages = store.Table()
  for (name, parent_id) in pairs {
    languages.put(name, Language { name, keeper_id: "ann", is_invention: false, parent_id })
  }

  languages
}

fn romance() -> Languages {
  catalog_of([
    ("Latin", none),
    ("Old French", "Latin"),
    ("French", "Old French"),
    ("Norman", "Old French"),
    ("Spanish", "Latin"),
    ("Basque", none),
  ])
}

expect lineage(romance(), "French") == ["French", "Old French", "Latin"]
expect lineage(romance(), "Basque") == ["Basque"]
expect family(romance(), each("French", "Spanish", "Latin")) == "Latin"

test "sisters, cousins, a parent and the language itself all share an ancestor" {
  expect shared_ancestor(romance(), "French", "Norman") == "Old French"
  expect shared_ancestor(romance(), "French", "Spanish") == "Latin"
  expect shared_ancestor(romance(), "Latin", "French") == "Latin"
  expect shared_ancestor(romance(), "French", "Latin") == "Latin"
  expect shared_ancestor(romance(), "Basque", "Basque") == "Basque"
}

test "two languages with no parent aren't related by that" {
  expect shared_ancestor(romance(), "Basque", each("Latin", "French")) is none
}

expect lineage(catalog_of([("Hen", "Egg"), ("Egg", "Hen")]), "Hen") == ["Hen", "Egg"]
