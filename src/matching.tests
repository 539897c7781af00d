import ./kinship { catalog_of }

// Bo knows Spanish and Oru, and Bob knows Basque.
fn club() -> State {
  var db = State {
    languages: catalog_of([
      ("Latin", none),
      ("Spanish", "Latin"),
      ("Brithenig", "Latin"),
      ("Basque", none),
      ("Oru", none),
    ]),
  }

  db.known.put(("bo", "Oru"), Moment.epoch())
  db.known.put(("bo", "Spanish"), Moment.epoch())
  db.known.put(("bob", "Basque"), Moment.epoch())
  db
}

expect clash(club(), "bo", "Brithenig") == Clash { known_id: "Spanish", ancestor_id: "Latin" }
expect clash(club(), "bo", "Oru") == Clash { known_id: "Oru", ancestor_id: "Oru" }
expect clash(club(), "bo", "Basque") is none
expect clash(club(), "someone who lists nothing", "Latin") is none
