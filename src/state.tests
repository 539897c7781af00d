// These tests break each rule in `State.rules` on purpose. The mutations never do, so nothing else
// would notice if a rule were weakened or removed.

// Returns whether the rules let `user_id` make this edit, starting from a State in which Ann has
// one language.
fn is_allowed(user_id: Str, role: Int = 0, make_edit: fn(edit State)) -> Bool {
  var before = State {}
  before.languages.insert("velish", invention("Velish", "ann"))
  before.known.insert(("ann", "velish"), Moment.epoch())
  var after = copy before, tx = saved_state.fake_tx(user_id, Moment.epoch(), role)
  make_edit(edit after)
  saved_state.run_rules(before, after, edit tx)
  tx.broken_rule is none  // It's an Error, whose text() is the rule's message, or else its name.
}

test "only staff can set someone else's name" {
  expect is_allowed("ann", current => current.names.put("ann", "Ann"))
  expect not is_allowed("bo", current => current.names.put("ann", "Ann"))
  expect is_allowed("bo", Role.staff.rank(), current => current.names.put("ann", "Ann"))
}

fn invention(name: Title, keeper_id: Str) -> Language {
  Language { name, keeper_id, is_invention: true }
}

fn natural(name: Title, keeper_id: Str) -> Language {
  Language { name, keeper_id, is_invention: false }
}

test "only its keeper or staff can change a language" {
  renamed = natural("Velic", each("ann", "bo"))
  expect is_allowed("ann", current => current.languages.put("velish", renamed))
  expect not is_allowed("bo", current => current.languages.put("velish", renamed))
  expect not is_allowed("bo", current => current.languages.remove("velish"))
  expect not is_allowed("bo", current => current.languages.put("oru", natural("Oru", "ann")))
  expect is_allowed("bo", Role.staff.rank(), current => current.languages.put("velish", renamed))
}

test "a parent is in the catalog, and no language descends from itself" {
  daughter = Language { ..natural("Oru", "ann"), parent_id: "velish" }
  expect is_allowed("ann", current => current.languages.put("oru", daughter))
  expect not is_allowed("ann", current => {
    current.languages.put("oru", daughter)
    _ = current.languages.update("velish", it => it.parent_id = each("velish", "oru", "nothing"))
  })
}

test "only a player says which languages they know" {
  expect is_allowed("bo", current => current.known.put(("bo", "velish"), Moment.epoch()))
  expect not is_allowed("ann", current => current.known.put(("bo", "velish"), Moment.epoch()))
}

test "everyone knows the languages that they invented" {
  expect not is_allowed("ann", current => current.known.remove(("ann", "velish")))
  expect not is_allowed("ann", current => current.languages.put("oru", invention("Oru", "ann")))
}
