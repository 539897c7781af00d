// These tests break each rule and invariant on purpose. The mutations never do, so nothing else
// would notice if one were weakened or removed. Each names its rule, so that another can't cover
// for it.
import calls
import server/backend
import ./languages { Details }
import ./passages { Writing }
import ./turns
import ./matching { Reach, catalog_readings, large_club }

const midnight = Moment.epoch()

// Ann hosts the relay "r", and has passed her opening in Velish to Bo, who is writing in Oru. Cy
// and Di are waiting, and Di knows Oru's parent.
fn sample() -> State {
  var db = State {}
  db.languages.insert("proto", natural("Proto-Oru", "bo"))
  for (id, inventor) in [("velish", "ann"), ("oru", "bo"), ("kethri", "cy"), ("tal", "di")] {
    db.languages.insert(id, invention(Title.of(id) else panic("too long"), inventor))
    db.known.insert((inventor, id), midnight)
  }

  _ = db.languages.update("oru", oru => oru.parent_id = "proto")
  db.known.insert(("di", "proto"), midnight)
  db.relays.insert("r", Relay { title: "Fox", host_id: "ann", began_at: midnight })
  db.turns.insert(("r", "ann"), Turn { ..turn(1, "velish", none), status: :passed })
  put_passage(edit db, "ann", "ann")
  db.turns.insert(("r", "bo"), turn(2, "oru", "ann"))
  db.waiting.insert(("r", "cy"), entrant("kethri"))
  db.waiting.insert(("r", "di"), entrant("tal"))
  db
}

fn turn(number: Size, language_id: Str, source_id: Text?) -> Turn {
  Turn { number, language_id, source_id, began_at: midnight }
}

fn entrant(language_id: Str) -> Entrant { Entrant { language_id, joined_at: midnight } }

// Returns the name of the first rule that's broken if `user_id` makes this edit to the sample.
fn broken(user_id: Str, role: Int = 0, make_edit: fn(edit State)) -> Text? {
  broken_from(sample(), user_id, role, make_edit)
}

fn broken_from(before: State, user_id: Str, role: Int = 0, make_edit: fn(edit State)) -> Text? {
  broken_in(saved_state.fake_tx(user_id, midnight, role), before, make_edit)
}

fn broken_in(change: saved_state.Tx, before: State, make_edit: fn(edit State)) -> Text? {
  var after = copy before, tx = copy change
  make_edit(edit after)
  saved_state.run_rules(before, after, edit tx)
  tx.broken_rule.map(it => "{it}")
}

// Adds an account to those that a change sees, and returns its id.
fn add_account(edit tx: saved_state.Tx, is_disabled: Bool) -> Text {
  id = members.add_account(edit tx, "ed@example.com", members.no_password(), database).id
  if is_disabled {
    members.disable(edit tx, id, members.allowed_by_app(), database)
  }

  id
}

test "only staff can set someone else's name" {
  rule = "only staff can set someone else's name"
  expect broken("ann", current => current.names.put("ann", "Ann")) is none
  expect broken("bo", current => current.names.put("ann", "Ann")) == rule
  expect broken("bo", Role.staff.rank(), current => current.names.put("ann", "Ann")) is none
}

fn invention(name: Title, keeper_id: Str) -> Language {
  Language { name, keeper_id, is_invention: true }
}

fn natural(name: Title, keeper_id: Str) -> Language {
  Language { name, keeper_id, is_invention: false }
}

test "only its keeper or staff can change a language" {
  rule = "only its keeper or staff can change a language"
  renamed = natural("Velic", each("ann", "bo"))
  expect broken("ann", current => current.languages.put("velish", renamed)) is none
  expect broken("bo", current => current.languages.put("velish", renamed)) == rule
  expect broken("bo", current => current.languages.remove("velish")) == rule
  expect broken("bo", current => current.languages.put("new", natural("New", "ann"))) == rule
  expect broken("bo", Role.staff.rank(), current => current.languages.put("velish", renamed))
    is none
}

test "a language isn't given a name that's already listed" {
  rule = "a language isn't given a name that's already listed"
  expect broken("ann", db => db.languages.put("new", natural(" ORU", "ann"))) == rule
  expect broken("ann", db => _ = db.languages.update("velish", it => it.name = "oru")) == rule
  expect broken("ann", db => _ = db.languages.update("velish", it => it.name = "VELISH")) is none

  // An earlier release may have saved two names that read the same. Both can still be corrected.
  var twins = sample()
  twins.languages.insert("twin", natural("Proto\u{2011}Oru", "ann"))
  expect broken_from(twins, "ann", db => {
    _ = db.languages.update("twin", it => it.parent_id = "proto")
  }) is none
}

fn save_twins(edit db: State) {
  db.languages.insert("first", natural("Na'vi", "ann"))
  db.languages.insert("second", natural("Na\u{b4}vi", "bo"))
}

test "a release starts on two of one name and lists both, and one can be made the other's parent" {
  expect would_start(db => save_twins(edit db))
  var twins = sample()
  save_twins(edit twins)
  (bo, was) = (backend.fake_user("bo"), Details { name: "Na\u{b4}vi" })
  expect languages.catalog(bo, twins).map(it => it.name)[1..3] == ["Na'vi", "Na\u{b4}vi"]

  var edited = copy twins
  renaming = calls.Edit.of(was, Details { name: "Na`vi" })
  expect languages.update(bo, edit edited, "second", renaming) fails calls.CallError(e)
    and e.message == "Na'vi is already in the catalog."
  adopting = calls.Edit.of(was, Details { ..was, parent_id: "first" })
  _ = languages.update(bo, edit edited, "second", adopting)
  expect edited.languages.get("second")
    == Language { ..natural(was.name, "bo"), parent_id: "first" }
  expect broken_from(twins, "bo", db => db = copy edited) is none
}

test "a parent is in the catalog, and no language descends from itself" {
  rule = "a parent is in the catalog, and no language descends from itself"
  daughter = Language { ..natural("New", "ann"), parent_id: "velish" }
  expect broken("ann", current => current.languages.put("new", daughter)) is none
  expect broken("ann", current => {
    current.languages.put("new", daughter)
    _ = current.languages.update("velish", it => it.parent_id = each("velish", "new", "nothing"))
  }) == rule
}

test "a language that's in use isn't removed" {
  rule = "a language that's in use isn't removed"
  expect broken("", Role.staff.rank(), db => {
    id = each("velish", "proto", "kethri")
    for speaker_id in db.speakers_of(id) { db.known.remove((speaker_id, id)) }
    db.languages.remove(id)
  }) == rule

  var unused = sample()
  unused.waiting.remove(("r", "cy"))
  expect broken_from(unused, "cy", db => db.languages.remove("kethri")) == rule
  expect broken_from(unused, "cy", db => {
    db.known.remove(("cy", "kethri"))
    db.languages.remove("kethri")
  }) is none
}

test "only a player says which languages they know" {
  rule = "only a player says which languages they know"
  expect broken("bo", current => current.known.put(("bo", "velish"), midnight)) is none
  expect broken("ann", current => current.known.put(("bo", "velish"), midnight)) == rule
}

test "everyone knows the languages that they invented" {
  rule = "everyone knows the languages that they invented"
  expect broken("ann", current => current.known.remove(("ann", "velish"))) == rule
  expect broken("ann", current => current.languages.put("new", invention("New", "ann"))) == rule
}

fn end_relay(edit db: State) {
  set_status(edit db, "bo", :dropped)
  mark_ended(edit db)
}

fn mark_ended(edit db: State) {
  _ = db.relays.update("r", relay => relay.ended_at = midnight)
}

fn set_status(edit db: State, player_id: Str, status: TurnStatus) {
  _ = db.turns.update(("r", player_id), it => it.status = status)
}

fn hand_to(edit db: State, player_id: Str, take next: Turn) {
  db.waiting.remove(("r", player_id))
  db.turns.put(("r", player_id), next)
}

fn after_bo_passes() -> State {
  var db = sample()
  put_passage(edit db, "bo", "bo")
  set_status(edit db, "bo", :passed)
  db
}

test "only its host can change or end a relay, while they aren't disabled" {
  rule = "only its host changes a relay, though staff may end a disabled host's"
  expect broken("ann", db => end_relay(edit db)) is none
  expect broken("bo", Role.admin.rank(), db => end_relay(edit db)) == rule
  expect broken(each("ann", "bo"), db => _ = db.relays.update("r", it => it.host_id = "bo")) == rule
  expect broken("ann", db => db.relays.remove("r")) == rule
}

test "staff can end a relay while its host is disabled, and change nothing else in it" {
  rule = "only its host changes a relay, though staff may end a disabled host's"
  (role, is_disabled) = (each(Role.member, Role.staff), each(true, false))
  var tx = saved_state.fake_tx("flo", midnight, role.rank()), db = sample()
  ed = add_account(edit tx, is_disabled)
  (relay, opening) =
    (Relay { title: "Owl", host_id: ed, began_at: midnight }, turn(1, "velish", none))
  db.relays.insert("owl", relay)
  db.turns.insert(("owl", ed), opening)

  cut_short = Turn { ..opening, status: :dropped }
  expect broken_in(tx, db, it => it.turns.put(("owl", ed), cut_short))
    == "a turn ends once, and only its player can pass it on"

  ended = Relay { ..relay, ended_at: midnight }
  expect broken_in(tx, db, it => {
    it.turns.put(("owl", ed), cut_short)
    it.relays.put("owl", ended)
  }) == if role is :staff and is_disabled { none } else { some(rule) }

  for changed in [Relay { ..relay, title: "Hare" }, Relay { ..ended, title: "Hare" }] {
    expect broken_in(tx, db, it => it.relays.put("owl", changed)) == rule
  }
}

test "an account starts at most 20 relays in any 24 hours" {
  rule = "an account starts at most 20 relays in any 24 hours"
  (relay, earlier) = (Relay { title: "Owl", host_id: "bo", began_at: midnight }, each(19, 20))
  var db = sample()
  for number in 1..=earlier {
    db.relays.insert("{number}", Relay { ..relay, ended_at: midnight })
  }

  expect broken_from(db, "bo", it => {
    it.relays.insert("owl", relay)
    it.turns.insert(("owl", "bo"), turn(1, "oru", none))
  }) == if earlier == 19 { none } else { some(rule) }

  expect broken("bo", it => {
    for id in ["owl", "hare"] { it.relays.insert(id, relay) }
  }) == rule

  expect broken("bo", it => it.relays.insert("owl", Relay { ..relay, began_at: midnight - 24h }))
    == rule
  expect broken("ann", it => _ = it.relays.update("r", row => row.began_at = midnight - 24h))
    == rule
}

test "nothing changes in a relay that has ended" {
  rule = "nothing changes in a relay that has ended"
  var ended = sample()
  mark_ended(edit ended)
  expect broken_from(ended, "ann", db => _ = db.relays.update("r", it => it.ended_at = none))
    == rule
  expect broken_from(ended, "bo", db => put_passage(edit db, "bo", "bo")) == rule
  expect broken_from(ended, "cy", db => db.waiting.remove(("r", "cy"))) == rule
  expect broken_from(ended, "bo", db => set_status(edit db, "bo", :passed)) == rule
}

test "players sign themselves up, with a language of their own" {
  rule = "players sign themselves up, with a language of their own"
  expect broken(each("ann", "cy"), db => db.waiting.remove(("r", "cy"))) is none
  expect broken("di", db => db.waiting.remove(("r", "cy"))) == rule
  expect broken("cy", db => db.waiting.put(("r", "cy"), entrant("tal"))) == rule
  expect broken("bo", db => db.waiting.put(("r", "bo"), entrant("oru"))) == rule

  var without_cy = sample()
  without_cy.waiting.remove(("r", "cy"))
  for user_id in ["ann", "cy"] {
    expect broken_from(without_cy, user_id, db => db.waiting.put(("r", "cy"), entrant("kethri")))
      == if user_id == "cy" { none } else { some(rule) }
  }
}

test "staff take a player out of a queue only while that player is disabled" {
  rule = "players sign themselves up, with a language of their own"
  (role, is_disabled) = (each(Role.member, Role.staff), each(true, false))
  var tx = saved_state.fake_tx("flo", midnight, role.rank()), db = sample()
  ed = add_account(edit tx, is_disabled)
  db.waiting.put(("r", ed), entrant("kethri"))
  expect broken_in(tx, db, it => it.waiting.remove(("r", ed)))
    == if role is :staff and is_disabled { none } else { some(rule) }
}

test "a change with no caller takes a player out of a queue only while that player is disabled" {
  rule = "players sign themselves up, with a language of their own"
  is_disabled = each(true, false)
  var tx = saved_state.fake_tx("", midnight), db = sample()
  ed = add_account(edit tx, is_disabled)
  db.waiting.put(("r", ed), entrant("kethri"))
  expect broken_in(tx, db, it => it.waiting.remove(("r", ed)))
    == if is_disabled { none } else { some(rule) }
}

test "no more players wait than can be put in order" {
  rule = "no more players wait than can be put in order"
  var db = sample()
  db.waiting.remove(("r", "cy"))
  already_waiting = each(59, 60)
  for number in 1..already_waiting { db.waiting.put(("r", "player {number}"), entrant("tal")) }
  expect broken_from(db, "cy", it => it.waiting.put(("r", "cy"), entrant("kethri")))
    == if already_waiting == 59 { none } else { some(rule) }
}

test "nobody is handed a relative of a language that they know" {
  rule = "nobody is handed a relative of a language that they know"
  db = after_bo_passes()
  expect broken_from(db, "bo", it => hand_to(edit it, "cy", turn(3, "kethri", "bo"))) is none
  expect broken_from(db, "bo", it => hand_to(edit it, "di", turn(3, "tal", "bo"))) == rule
}

test "nobody is handed a passage while their account is disabled" {
  rule = "nobody is handed a passage while their account is disabled"
  is_disabled = each(true, false)
  var tx = saved_state.fake_tx("bo", midnight), db = after_bo_passes()
  ed = add_account(edit tx, is_disabled)
  db.waiting.put(("r", ed), entrant("kethri"))
  expect broken_in(tx, db, it => hand_to(edit it, ed, turn(3, "kethri", "bo")))
    == if is_disabled { some(rule) } else { none }
}

test "a disabled player whom an earlier release left waiting is refused by name" {
  var tx = saved_state.fake_tx("bo", midnight), db = after_bo_passes()
  ed = add_account(edit tx, true)
  db.names.put(ed, "Ed")
  db.waiting.put(("r", ed), entrant("kethri"))
  expect turns.hand_on(
    backend.fake_user("bo"),
    edit db,
    edit tx,
    "r",
    "bo",
    ed,
  ) fails calls.CallError(e) and e.message.starts_with("Ed's account is disabled.")
}

test "a turn goes to a waiting player, after one that was passed on" {
  rule = "a turn goes to a waiting player, after one that was passed on"
  (db, next) = (after_bo_passes(), turn(3, "kethri", "bo"))
  expect broken_from(db, "ann", it => hand_to(edit it, "cy", next)) is none
  expect broken("ann", it => hand_to(edit it, "cy", next)) == rule
  expect broken_from(db, "cy", it => hand_to(edit it, "cy", next)) == rule
  expect broken_from(db, "ann", it => hand_to(edit it, "ed", next)) == rule
  expect broken_from(db, "ann", it => it.turns.put(("r", "cy"), next)) == rule

  wrong = each(turn(4, "kethri", "bo"), turn(3, "tal", "bo"), turn(3, "kethri", none), Turn {
    ..next,
    status: :passed,
  })

  expect broken_from(db, "ann", it => hand_to(edit it, "cy", wrong)) == rule
}

test "the chain never forks" {
  expect sample().turns.has_conflict(("r", "cy"), turn(2, "kethri", "ann"))

  var db = sample()
  set_status(edit db, "bo", :dropped)
  expect not db.turns.has_conflict(("r", "cy"), turn(2, "kethri", "ann"))
}

test "a turn ends once, and only its player can pass it on" {
  rule = "a turn ends once, and only its player can pass it on"
  expect broken("bo", db => {
    put_passage(edit db, "bo", "bo")
    set_status(edit db, "bo", each(:passed, :dropped))
  }) is none

  expect broken("ann", db => set_status(edit db, "bo", :dropped)) is none
  expect broken("ann", db => set_status(edit db, "bo", :passed)) == rule
  expect broken("cy", db => set_status(edit db, "bo", :dropped)) == rule
  expect broken("ann", db => set_status(edit db, "ann", each(:writing, :dropped))) == rule
  expect broken("bo", db => db.turns.remove(("r", "bo"))) == rule
  expect broken("bo", db => db.turns.put(("r", "bo"), turn(2, "oru", "cy"))) == rule
}

const puka = Passage { text: "Puka", word_list: "puka = dog", notes: "", meaning: "A dog" }

fn put_passage(edit db: State, author_id: Str, owner_id: Str, passage: Passage = puka) {
  db.passages.put(("r", author_id), Private(owner_id, passage))
}

test "only its author changes a passage, and only until it's passed on" {
  rule = "only its author changes a passage, and only until it's passed on"
  expect broken("bo", db => put_passage(edit db, "bo", "bo")) is none
  expect broken("bo", db => put_passage(edit db, "bo", "ann")) == rule
  expect broken("ann", Role.admin.rank(), db => put_passage(edit db, "bo", each("ann", "bo")))
    == rule
  expect broken("ann", db => put_passage(edit db, "ann", "ann", Passage { ..puka, notes: "P.S." }))
    == rule
  expect broken("cy", db => put_passage(edit db, "cy", "cy")) == rule
  expect broken("ann", db => db.passages.remove(("r", "ann"))) == rule
}

// ## Deadlines

// The sample, in which Bo has until `deadline`.
fn due_at(deadline: Moment) -> State {
  var db = sample()
  _ = db.turns.update(("r", "bo"), it => it.deadline = deadline)
  db
}

test "a deadline is the hand-over plus the turn length, and the opening has none" {
  rule = "a deadline is the hand-over plus the turn length, and the opening has none"
  var db = after_bo_passes()
  has_length = each(true, false)
  if has_length { _ = db.relays.update("r", it => it.turn_days = 3) }
  for deadline in [none, some(midnight + 72h - 1us), some(midnight + 72h), some(midnight + 96h)] {
    is_right = if has_length { deadline == midnight + 72h } else { deadline is none }
    next = Turn { ..turn(3, "kethri", "bo"), deadline }
    expect broken_from(db, "bo", it => hand_to(edit it, "cy", next))
      == if is_right { none } else { some(rule) }
  }

  expect broken("bo", it => {
    it.relays.insert("owl", Relay { title: "Owl", host_id: "bo", began_at: midnight, turn_days: 3 })
    it.turns.insert(("owl", "bo"), Turn { ..turn(1, "oru", none), deadline: midnight + 72h })
  }) == rule
}

fn retime_bo(edit db: State, deadline: Moment?, is_reminded: Bool = false) {
  _ = db.turns.update(("r", "bo"), it => {
    it.deadline = deadline
    it.is_reminded = is_reminded
  })
}

test "a deadline only moves later, by the host and before it has come" {
  rule = "a deadline only moves later, by the host and before it has come"
  (db, later) = (due_at(midnight + 1h), midnight + 25h)
  expect broken_from(db, "ann", it => retime_bo(edit it, later)) is none
  for user_id in ["bo", ""] {
    expect broken_from(db, user_id, Role.admin.rank(), it => retime_bo(edit it, later)) == rule
  }

  for deadline in [some(midnight + 59m), none] {
    expect broken_from(db, "ann", it => retime_bo(edit it, deadline)) == rule
  }

  for other in [due_at(midnight), sample()] {
    expect broken_from(other, "ann", it => retime_bo(edit it, later)) == rule
  }
}

test "a deadline has one reminder, in its last 24 hours" {
  rule = "a deadline has one reminder, in its last 24 hours"
  for (left, is_time) in [(24h + 1us, false), (24h, true), (1us, true), (0s, false)] {
    expect broken_from(due_at(midnight + left), "", it => retime_bo(edit it, midnight + left, true))
      == if is_time { none } else { some(rule) }
  }

  var reminded = sample()
  retime_bo(edit reminded, midnight + 1h, true)
  expect broken_from(reminded, "", it => retime_bo(edit it, midnight + 1h, false)) == rule
  expect broken_from(reminded, "ann", it => retime_bo(edit it, midnight + 25h, true)) == rule
}

test "nothing is saved or passed on from the deadline on" {
  rule = "nothing is saved or passed on from the deadline on"
  left = each(1us, 0s, -1h)
  var db = due_at(midnight + left)
  outcome = if left > 0s { none } else { some(rule) }
  expect broken_from(db, "bo", it => put_passage(edit it, "bo", "bo")) == outcome
  put_passage(edit db, "bo", "bo")
  expect broken_from(db, "bo", it => set_status(edit it, "bo", :passed)) == outcome
}

test "a player is refused from the deadline on, even if their turn hasn't been ended yet" {
  left = each(1us, 0s)
  var tx = saved_state.fake_tx("bo", midnight), db = due_at(midnight + left)
  (bo, writing) = (backend.fake_user("bo"), Writing(puka))
  put_passage(edit db, "bo", "bo")
  refusal = {
    if each(true, false) {
      _ = passages.save(bo, edit db, tx.now, "r", calls.Edit.of(writing, Writing {}))
    } else {
      turns.pass_on(bo, edit db, edit tx, "r", calls.Seen.of(writing), "cy")
    }

    ""
  } catch e {
    "{e}"
  }

  expect if left > 0s { refusal == "" } else { refusal.contains("You've run out of time.") }
}

test "an overdue turn can't be given up or taken back, which would stop its hand-over" {
  var tx = saved_state.fake_tx("ann", midnight), db = due_at(midnight)
  expect turns.drop(
    backend.fake_user(each("ann", "bo")),
    edit db,
    edit tx,
    "r",
    "bo",
  ) fails calls.CallError(e) and e.message == "That turn has just run out of time."
}

fn drop_bo(edit db: State, ended_at: Moment) {
  set_status(edit db, "bo", :dropped)
  _ = db.turns.update(("r", "bo"), it => it.ended_at = ended_at)
}

test "no turn runs out before its deadline" {
  expect broken_from(due_at(midnight), "", db => drop_bo(edit db, midnight)) is none
  expect broken_from(due_at(midnight + 1us), "", db => drop_bo(edit db, midnight))
    == "a turn ends once, and only its player can pass it on"
  expect broken_from(due_at(midnight + 1us), "ann", db => drop_bo(edit db, midnight + 1us))
    == "no turn runs out before its deadline"
}

test "a passage is handed on by itself only as its holder runs out of time, and by the same rules" {
  var db = due_at(midnight)
  handing = turn(2, "kethri", "ann")
  expect broken_from(db, "", it => {
    drop_bo(edit it, midnight)
    hand_to(edit it, "cy", handing)
  }) is none

  db.known.put(("di", "velish"), midnight)
  expect broken_from(db, "", it => {
    drop_bo(edit it, midnight)
    hand_to(edit it, "di", turn(2, "tal", "ann"))
  }) == "nobody is handed a relative of a language that they know"

  drop_bo(edit db, midnight)
  expect broken_from(db, "", it => hand_to(edit it, "cy", handing))
    == "a turn goes to a waiting player, after one that was passed on"
}

// ## Absences

// Days are counted from the one that `midnight` is on.
fn absence(first: Int, last: Int) -> Absence {
  require first <= last

  Absence {
    first_day: time.date(midnight + 24h * first),
    last_day: time.date(midnight + 24h * last),
  }
}

test "nobody is handed a passage while they're away for that turn" {
  rule = "nobody is handed a passage while they're away for that turn"
  for (first, last, is_away) in [(-2, -1, false), (-2, 0, true), (3, 9, true), (4, 9, false)] {
    var db = after_bo_passes()
    _ = db.relays.update("r", it => it.turn_days = 3)
    db.absences.put(("cy", "1"), absence(first, last))
    next = Turn { ..turn(3, "kethri", "bo"), deadline: midnight + 72h }
    expect broken_from(db, "bo", it => hand_to(edit it, "cy", next))
      == if is_away { some(rule) } else { none }
  }
}

test "only a player changes their absences" {
  rule = "only a player changes their absences"
  var db = sample()
  db.absences.put(("cy", "1"), absence(1, 2))
  for user_id in ["cy", "ann", ""] {
    outcome = if user_id == "cy" { none } else { some(rule) }
    expect broken_from(db, user_id, Role.admin.rank(), it => it.absences.remove(("cy", "1")))
      == outcome
    expect broken_from(db, user_id, it => it.absences.put(("cy", "2"), absence(3, 4))) == outcome
  }
}

test "a player lists at most ten absences" {
  var db = sample()
  earlier = each(9, 10)
  for number in 0..earlier { db.absences.put(("cy", "{number}"), absence(1, 2)) }
  expect broken_from(db, "cy", it => it.absences.put(("cy", "new"), absence(3, 4)))
    == if earlier == 9 { none } else { some("a player lists at most ten absences") }
}

// ## Stalls

test "a host is told of a stuck passage at most once between hand-overs" {
  rule = "a host is told of a stuck passage at most once between hand-overs"
  var db = after_bo_passes()
  db.stalls.put("r", Stall { stage: :told, review_at: midnight })
  expect broken_from(db, "", it => it.stalls.put("r", Stall { stage: :stuck, review_at: midnight }))
    == rule
  expect broken_from(db, "", it => it.stalls.remove("r")) == rule
  expect broken_from(db, "bo", it => {
    hand_to(edit it, "cy", turn(3, "kethri", "bo"))
    it.stalls.remove("r")
  }) is none
}

test "a start watches each passage that an earlier release left with nobody" {
  var held = sample(), takeable = after_bo_passes(), stuck = after_bo_passes()
  stuck.waiting.remove(("r", "cy"))
  stalls.add_missing(edit held, midnight)
  stalls.add_missing(edit takeable, midnight)
  stalls.add_missing(edit stuck, midnight)
  expect [held, takeable, stuck].map(it => it.stalls.get("r")?.stage)
    == [none, some(:takeable), some(:stuck)]
}

// ## Invariants

test "a running relay keeps its opening" {
  rule = "a running relay keeps its opening"
  relay = Relay { title: "Owl", host_id: "ann", began_at: midnight }
  expect broken("ann", db => db.relays.insert("owl", relay)) == rule

  var begun = sample()
  begun.relays.insert("owl", relay)
  begun.turns.insert(("owl", "ann"), turn(1, "velish", none))
  is_ended = each(true, false)
  expect broken_from(begun, "ann", db => {
    _ = db.turns.update(("owl", "ann"), it => it.status = :dropped)
    if is_ended { _ = db.relays.update("owl", it => it.ended_at = midnight) }
  }) == if is_ended { none } else { some(rule) }
}

test "a relay that has ended has no open turn" {
  rule = "a relay that has ended has no open turn"
  expect broken("ann", db => mark_ended(edit db)) == rule
  expect broken_from(after_bo_passes(), "ann", db => mark_ended(edit db)) is none
  expect broken_from(after_bo_passes(), "ann", db => {
    hand_to(edit db, "cy", turn(3, "kethri", "bo"))
    mark_ended(edit db)
  }) == rule
}

test "a turn that was passed on has a finished passage" {
  rule = "a turn that was passed on has a finished passage"
  expect broken("bo", db => set_status(edit db, "bo", :passed)) == rule

  draft = each(
    Passage { ..puka, text: " " },
    Passage { ..puka, meaning: "" },
    Passage { ..puka, word_list: "\n" },
  )
  expect broken("bo", db => put_passage(edit db, "bo", "bo", draft)) is none
  expect broken("bo", db => {
    put_passage(edit db, "bo", "bo", draft)
    set_status(edit db, "bo", :passed)
  }) == rule
}

// Returns whether a release would start on the sample, once it's been spoiled.
fn would_start(spoil: fn(edit State)) -> Bool {
  var db = sample()
  spoil(edit db)
  starts_valid(State {}, db)
}

test "a release starts only on valid rows" {
  expect broken_from(State {}, "ann", db => db.known.put(("ann", "nothing"), midnight))
    == "the rows that a release starts with are valid"
  expect would_start(_ => {}) and would_start(db => end_relay(edit db))
  expect not would_start(db => mark_ended(edit db))
  expect not would_start(db => db.relays.remove("r"))
  expect not would_start(db => db.turns.remove(("r", "ann")))
  expect not would_start(db => db.passages.remove(("r", "ann")))
  expect not would_start(db => put_passage(edit db, "bo", "ann"))
  expect not would_start(db => db.waiting.put(each(("r", "bo"), ("owl", "bo")), entrant("oru")))

  stray = each(turn(2, "kethri", "ann"), turn(3, "kethri", "ann"), turn(3, "kethri", "bo"))
  expect not would_start(db => hand_to(edit db, "cy", stray))
}

test "a release doesn't start on a catalog with a loop or a hole" {
  parent_id = each("proto", "oru", "nothing")
  expect not would_start(db => _ = db.languages.update("proto", it => it.parent_id = parent_id))
  expect not would_start(db => db.known.remove(("ann", "velish")))
  expect not would_start(db => db.known.put(("ann", "nothing"), midnight))

  (id, inventor_id) = each(("velish", "ann"), ("kethri", "cy"))
  expect not would_start(db => {
    db.known.remove((inventor_id, id))
    db.languages.remove(id)
  })
}

test "a start costs a few readings of the catalog, whatever its shape" (reach: Reach, seed: u32) {
  db = large_club(reach, seed)
  expect catalog_readings(db, () => { expect starts_valid(State {}, db) }) <= 10
}
