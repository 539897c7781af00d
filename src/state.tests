// These tests break each rule in `State.rules` on purpose. The mutations never do, so nothing else
// would notice if a rule were weakened or removed.

const noon = Moment.epoch()

// Ann hosts the relay "r", and has passed her opening in Velish to Bo, who is writing in Oru. Cy
// and Di are waiting, and Di knows Oru's parent.
fn sample() -> State {
  var db = State {}
  db.languages.insert("proto", natural("Proto-Oru", "bo"))
  for (id, inventor) in [("velish", "ann"), ("oru", "bo"), ("kethri", "cy"), ("tal", "di")] {
    db.languages.insert(id, invention(Title.of(id) else panic("too long"), inventor))
    db.known.insert((inventor, id), noon)
  }

  _ = db.languages.update("oru", oru => oru.parent_id = "proto")
  db.known.insert(("di", "proto"), noon)
  db.relays.insert("r", Relay { title: "Fox", host_id: "ann", began_at: noon })
  db.turns.insert(("r", "ann"), Turn { ..turn(1, "velish", none), status: :passed })
  db.turns.insert(("r", "bo"), turn(2, "oru", "ann"))
  db.waiting.insert(("r", "cy"), entrant("kethri"))
  db.waiting.insert(("r", "di"), entrant("tal"))
  db
}

fn turn(number: Size, language_id: Str, source_id: Text?) -> Turn {
  Turn { number, language_id, source_id, began_at: noon }
}

fn entrant(language_id: Str) -> Entrant { Entrant { language_id, joined_at: noon } }

// Returns whether the rules let `user_id` make this edit to the sample.
fn is_allowed(user_id: Str, role: Int = 0, make_edit: fn(edit State)) -> Bool {
  is_allowed_from(sample(), user_id, role, make_edit)
}

fn is_allowed_from(before: State, user_id: Str, role: Int = 0, make_edit: fn(edit State)) -> Bool {
  var after = copy before, tx = saved_state.fake_tx(user_id, noon, role)
  make_edit(edit after)
  saved_state.run_rules(before, after, edit tx)
  tx.broken_rule is none
}

test "only staff can set someone else's name" {
  expect is_allowed("ann", current => current.names.put("ann", "Ann"))
  expect not is_allowed("bo", current => current.names.put("ann", "Ann"))
  expect is_allowed("bo", Role.staff.rank(), current => current.names.put("ann", "Ann"))
}

fn invention(name: Title, keeper_id: Str) -> Language {
  Language { name, keeper_id, is_invention: true }
}

fn natural(name: Title, keeper_id: Str) -> Language {
  Language { name, keeper_id, is_invention: false }
}

test "only its keeper or staff can change a language" {
  renamed = natural("Velic", each("ann", "bo"))
  expect is_allowed("ann", current => current.languages.put("velish", renamed))
  expect not is_allowed("bo", current => current.languages.put("velish", renamed))
  expect not is_allowed("bo", current => current.languages.remove("velish"))
  expect not is_allowed("bo", current => current.languages.put("new", natural("New", "ann")))
  expect is_allowed("bo", Role.staff.rank(), current => current.languages.put("velish", renamed))
}

test "a parent is in the catalog, and no language descends from itself" {
  daughter = Language { ..natural("New", "ann"), parent_id: "velish" }
  expect is_allowed("ann", current => current.languages.put("new", daughter))
  expect not is_allowed("ann", current => {
    current.languages.put("new", daughter)
    _ = current.languages.update("velish", it => it.parent_id = each("velish", "new", "nothing"))
  })
}

test "a language that's in use isn't removed" {
  expect not is_allowed("", Role.staff.rank(), db => {
    id = each("velish", "proto", "kethri")
    for speaker_id in db.speakers_of(id) { db.known.remove((speaker_id, id)) }
    db.languages.remove(id)
  })

  var unused = sample()
  unused.waiting.remove(("r", "cy"))
  expect not is_allowed_from(unused, "cy", db => db.languages.remove("kethri"))
  expect is_allowed_from(unused, "cy", db => {
    db.known.remove(("cy", "kethri"))
    db.languages.remove("kethri")
  })
}

test "only a player says which languages they know" {
  expect is_allowed("bo", current => current.known.put(("bo", "velish"), noon))
  expect not is_allowed("ann", current => current.known.put(("bo", "velish"), noon))
}

test "everyone knows the languages that they invented" {
  expect not is_allowed("ann", current => current.known.remove(("ann", "velish")))
  expect not is_allowed("ann", current => current.languages.put("new", invention("New", "ann")))
}

fn end_relay(edit db: State) { _ = db.relays.update("r", relay => relay.ended_at = noon) }

fn set_status(edit db: State, player_id: Str, status: TurnStatus) {
  _ = db.turns.update(("r", player_id), it => it.status = status)
}

fn hand_to(edit db: State, player_id: Str, take next: Turn) {
  db.waiting.remove(("r", player_id))
  db.turns.put(("r", player_id), next)
}

fn after_bo_passes() -> State {
  var db = sample()
  set_status(edit db, "bo", :passed)
  db
}

test "only its host can change or end a relay" {
  expect is_allowed("ann", db => end_relay(edit db))
  expect not is_allowed("bo", Role.admin.rank(), db => end_relay(edit db))
  expect not is_allowed(each("ann", "bo"), db => _ = db.relays.update("r", it => it.host_id = "bo"))
  expect not is_allowed("ann", db => db.relays.remove("r"))
}

test "nothing changes in a relay that has ended" {
  var ended = sample()
  end_relay(edit ended)
  expect not is_allowed_from(
    ended,
    "ann",
    db => _ = db.relays.update("r", it => it.ended_at = none),
  )
  expect not is_allowed_from(ended, "bo", db => put_passage(edit db, "bo", "bo"))
  expect not is_allowed_from(ended, "cy", db => db.waiting.remove(("r", "cy")))
  expect not is_allowed_from(ended, "bo", db => set_status(edit db, "bo", :passed))
}

test "players sign themselves up, with a language of their own" {
  expect is_allowed(each("ann", "cy"), db => db.waiting.remove(("r", "cy")))
  expect not is_allowed("di", db => db.waiting.remove(("r", "cy")))
  expect not is_allowed("cy", db => db.waiting.put(("r", "cy"), entrant("tal")))
  expect not is_allowed("bo", db => db.waiting.put(("r", "bo"), entrant("oru")))

  var without_cy = sample()
  without_cy.waiting.remove(("r", "cy"))
  for user_id in ["ann", "cy"] {
    expect is_allowed_from(
      without_cy,
      user_id,
      db => db.waiting.put(("r", "cy"), entrant("kethri")),
    ) == (user_id == "cy")
  }
}

test "nobody is handed a relative of a language that they know" {
  db = after_bo_passes()
  expect is_allowed_from(db, "bo", it => hand_to(edit it, "cy", turn(3, "kethri", "bo")))
  expect not is_allowed_from(db, "bo", it => hand_to(edit it, "di", turn(3, "tal", "bo")))
}

test "a turn goes to a waiting player, after one that was passed on" {
  (db, next) = (after_bo_passes(), turn(3, "kethri", "bo"))
  expect is_allowed_from(db, "ann", it => hand_to(edit it, "cy", next))
  expect not is_allowed("ann", it => hand_to(edit it, "cy", next))
  expect not is_allowed_from(db, "cy", it => hand_to(edit it, "cy", next))
  expect not is_allowed_from(db, "ann", it => hand_to(edit it, "ed", next))
  expect not is_allowed_from(db, "ann", it => it.turns.put(("r", "cy"), next))

  wrong = each(turn(4, "kethri", "bo"), turn(3, "tal", "bo"), turn(3, "kethri", none), Turn {
    ..next,
    status: :passed,
  })

  expect not is_allowed_from(db, "ann", it => hand_to(edit it, "cy", wrong))
}

test "the chain never forks" {
  expect sample().turns.has_conflict(("r", "cy"), turn(2, "kethri", "ann"))

  var db = sample()
  set_status(edit db, "bo", :dropped)
  expect not db.turns.has_conflict(("r", "cy"), turn(2, "kethri", "ann"))
}

test "a turn ends once, and only its player can pass it on" {
  expect is_allowed("bo", db => set_status(edit db, "bo", each(:passed, :dropped)))
  expect is_allowed("ann", db => set_status(edit db, "bo", :dropped))
  expect not is_allowed("ann", db => set_status(edit db, "bo", :passed))
  expect not is_allowed("cy", db => set_status(edit db, "bo", :dropped))
  expect not is_allowed("ann", db => set_status(edit db, "ann", each(:writing, :dropped)))
  expect not is_allowed("bo", db => db.turns.remove(("r", "bo")))
  expect not is_allowed("bo", db => db.turns.put(("r", "bo"), turn(2, "oru", "cy")))
}

fn put_passage(edit db: State, author_id: Str, owner_id: Str) {
  passage = Passage { text: "Puka", word_list: "puka = dog", notes: "", meaning: "A dog" }
  db.passages.put(("r", author_id), Private(owner_id, passage))
}

test "only its author changes a passage, and only until it's passed on" {
  expect is_allowed("bo", db => put_passage(edit db, "bo", "bo"))
  expect not is_allowed("bo", db => put_passage(edit db, "bo", "ann"))
  expect not is_allowed(
    "ann",
    Role.admin.rank(),
    db => put_passage(edit db, "bo", each("ann", "bo")),
  )
  expect not is_allowed("ann", db => put_passage(edit db, "ann", "ann"))
  expect not is_allowed("cy", db => put_passage(edit db, "cy", "cy"))

  var locked = sample()
  put_passage(edit locked, "ann", "ann")
  expect not is_allowed_from(locked, "ann", db => db.passages.remove(("r", "ann")))
}
