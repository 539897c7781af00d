import server/store
import ./state { Language, Title }

// Makes a catalog from pairs of a language and its parent, in which each id is the name.
pub fn catalog_of(pairs: [(Title, Text?)]) -> Languages {
  var languages: Languages = store.Table()
  for (name, parent_id) in pairs {
    languages.put(name, Language { name, keeper_id: "ann", is_invention: false, parent_id })
  }

  languages
}

pub fn romance() -> Languages {
  catalog_of([
    ("Latin", none),
    ("Old French", "Latin"),
    ("French", "Old French"),
    ("Norman", "Old French"),
    ("Spanish", "Latin"),
    ("Basque", none),
  ])
}

expect lineage(romance(), "French") == ["French", "Old French", "Latin"]
expect lineage(romance(), "Basque") == ["Basque"]
expect family(romance(), each("French", "Spanish", "Latin")) == "Latin"

test "each ancestor is put down to the first language that descends from it" {
  found = ancestry(romance(), ["French", "Spanish"])
  expect found.map((elder, id) => "{elder}: {id}")
    == ["French: French", "Old French: French", "Latin: French", "Spanish: Spanish"]
}

expect lineage(catalog_of([("Hen", "Egg"), ("Egg", "Hen")]), "Hen") == ["Hen", "Egg"]

expect is_free_of_loops(romance())
expect not is_free_of_loops(catalog_of([("Chick", "Hen"), ("Hen", "Egg"), ("Egg", "Hen")]))
