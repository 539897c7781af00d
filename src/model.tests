// Plays random steps, fair and unfair, on the server and on a plain model of NOTES.md. They have to
// agree on which are accepted, and on all that each player then sees. The model counts whole days
// of March, since every step is taken just after 09:00 UTC.
import calls { Edit, Seen }
import random
import time
import server/scenarios { Checkpoint, checkpoint, kill, start, wait }
import ./access { Clue }
import ./account { signed_in }
import ./catalog_helpers { set_parent }
import ./club { Member, march_day, member }
import ./deadlines { ExtraDays }
import ./main { play }
import ./passages { Desk, Writing }
import ./state { TurnDays, TurnStatus }
import ./absences
import ./knowledge
import ./languages
import ./lineup
import ./people
import ./story
import ./turns
import ./words

// A player and their language have the same number.
const players = 5
const host = 0
const staff = 4

type Step =
  | sign_up
  | remove(player: Int)
  | set_known(language: Int, is_known: Bool)
  | set_parent(parent: Int?)
  | withdraw_credit(language: Int)
  | credit(language: Int)
  | write(Writing)
  | pass_on(next: Int?)
  | hand_on(source: Int, next: Int)
  | drop(player: Int)
  | end
  | set_disabled(player: Int, is_disabled: Bool)
  | restart
  | set_turn_days(TurnDays?)
  | extend(player: Int, days: ExtraDays)
  | go_away(first: Int, last: Int)
  | stay_home
  | next_day

data Stop {
  player: Int,
  source: Int?,
  status: TurnStatus = :writing,
  deadline: Int? = none,
  ran_out: Bool = false,
}

data Absence { player: Int, first: Int, last: Int }

data Model {
  parents: List<Int?> = List.filled(players, none),
  known: Set<(Int, Int)> = Set.of(List.filled_by(players, it => (Int(it), Int(it)))),
  is_invention: List<Bool> = List.filled(players, true),
  writings: List<Writing> = List.filled(players, Writing {}),
  waiting: List<Int> = [],
  stops: List<Stop> = [Stop { player: host, source: none }],
  has_ended: Bool = false,
  disabled: List<Int> = [],
  today: Int = 1,
  turn_days: TurnDays? = none,
  absences: List<Absence> = [],

  // These two start afresh at each hand-over.
  was_stuck: Bool = false,
  was_host_told: Bool = false,

  unstuck_mails: Int = 0,
  reminders: Int = 0,
}

fn Model.ancestors(self, language: Int) -> List<Int> {
  var found: List<Int> = [language]
  while @parents[found[found.size - 1]] is some(parent) { found.push(parent) }
  found
}

fn Model.knows_a_relative(self, player: Int, language: Int) -> Bool {
  for known in 0..players {
    if not @known.has((player, known)) { continue }
    if @ancestors(known).any(elder => @ancestors(language).has(elder)) { return true }
  }

  false
}

fn Model.eligible(self, language: Int) -> List<Int> {
  @waiting.filter(player => not @knows_a_relative(player, language))
}

fn Model.is_away(self, player: Int, day: Int) -> Bool {
  for turn_day in day..=day + (@turn_days else 0) {
    if @absences.any(it => it.player == player and it.first <= turn_day <= it.last) { return true }
  }

  false
}

fn Model.free_from(self, player: Int) -> Int {
  var day = @today
  while @is_away(player, day) { day += 1 }
  day
}

fn Model.takers(self, language: Int) -> List<Int> {
  @eligible(language).filter(player => not @is_away(player, @today))
}

fn Model.deadline(self) -> Int? { @stops.first_where(it => it.status == :writing)?.deadline }

fn Model.with_status(self, status: TurnStatus) -> List<Int> {
  @stops.filter(stop => stop.status == status).map(stop => stop.player)
}

fn Model.holder(self) -> Int? { @with_status(:writing).first() }

fn Model.newest(self) -> Int { @holder() else (@with_status(:passed).last() else host) }

fn Model.close_turn(edit self, status: TurnStatus) {
  for edit stop in @stops {
    if stop.status == :writing { stop.status = status }
  }
}

fn Model.begin_turn(edit self, source: Int, player: Int) {
  @waiting.retain(it => it != player)
  @stops.push(Stop { player, source, deadline: @turn_days.map(days => @today + days) })
  (@was_stuck, @was_host_told) = (false, false)
}

// The model doesn't break ties, so it's told whom the server has chosen, and tests that choice.
fn Model.keep_deadline(edit self, chosen: Int?) {
  if @deadline() == @today + 1 and not @disabled.has(@newest()) { @reminders += 1 }
  if @deadline() != @today { return }
  for edit stop in @stops { stop.ran_out = stop.ran_out or stop.status == :writing }
  @close_turn(:dropped)
  source = @newest()
  expect (chosen is none) == @takers(source).is_empty()
  player = chosen else return
  expect @takers(source).has(player) and @reach_from(player, @waiting) == @longest_order(source)
  @begin_turn(source, player)
}

fn Model.watch_passage(edit self) {
  if @has_ended or @holder() is not none { return }
  if @takers(@newest()).is_empty() {
    @was_stuck = true
  } else if @was_stuck and not @was_host_told {
    @was_host_told = true
    if not @disabled.has(host) { @unstuck_mails += 1 }
  }
}

fn Model.allows(self, actor: Int, step: Step) -> Bool {
  match step {
    :restart | :next_day => true
    _ if @disabled.has(actor) => false
    :go_away(first, last) => first <= last
      and @today <= last
      and @absences.count(it => it.player == actor and @today <= it.last) < 10
    :stay_home => true
    :set_disabled(player, _) => actor == staff and player != staff
    :set_known(language, is_known) => is_known or language != actor or not @is_invention[actor]
    :set_parent(parent) => not @ancestors(parent else return true).has(actor)
    :withdraw_credit(language) => [language, staff].has(actor)
      and @is_invention[language]
      and (@has_ended or not @waiting.has(language))
      and not @stops.any(it => it.player == language)
    :credit(language) => [language, staff].has(actor)
      and not @is_invention[language]
      and @known.has((language, language))
    _ if @has_ended => false
    :sign_up => @is_invention[actor] and not @stops.any(it => it.player == actor)
    :remove(player) => [player, host].has(actor) and not @stops.any(it => it.player == player)
    :set_turn_days(_) => actor == host
    :extend(player, _) => actor == host and @holder() == player and @deadline() is not none
    :write(_) => @holder() == actor
    :pass_on(next) => {
      own = @writings[actor]
      is_ready = own.text != "" and own.meaning != "" and own.word_list != ""
      is_fair = if next is some(it) { @takers(actor).has(it) } else { @takers(actor).is_empty() }

      @holder() == actor and is_ready and is_fair
    }
    :hand_on(source, next) => [source, host].has(actor)
      and @holder() is none
      and @newest() == source
      and @takers(source).has(next)
    :drop(player) => [player, host].has(actor)
      and player != host
      and (@holder() == player or @with_status(:dropped).has(player))
    :end => actor == host or (actor == staff and @disabled.has(host))
  }
}

fn Model.apply(edit self, actor: Int, step: Step) {
  match step {
    :restart => {}
    :next_day => @today += 1
    :set_turn_days(days) => @turn_days = days
    :extend(_, days) => for edit stop in @stops {
      if stop.status == :writing { stop.deadline = stop.deadline.map(it => it + days) }
    }
    :go_away(first, last) => @absences.push(Absence { player: actor, first, last })
    :stay_home => @absences.retain(it => it.player != actor)
    :set_disabled(player, true) => {
      @disabled.push(player)
      if not @has_ended { @waiting.retain(it => it != player) }
    }
    :set_disabled(player, false) => @disabled.retain(it => it != player)
    :set_known(language, true) => _ = @known.add((actor, language))
    :set_known(language, false) => _ = @known.swap_remove((actor, language))
    :set_parent(parent) => @parents[actor] = parent
    :withdraw_credit(language) => @is_invention[language] = false
    :credit(language) => @is_invention[language] = true
    :sign_up => if not @waiting.has(actor) { @waiting.push(actor) }
    :remove(player) => @waiting.retain(it => it != player)
    :write(writing) => @writings[actor] = writing
    :pass_on(next) => {
      @close_turn(:passed)
      if next is some(player) { @begin_turn(actor, player) }
    }
    :hand_on(source, next) => @begin_turn(source, next)
    :drop(player) => if @holder() == player { @close_turn(:dropped) }
    :end => {
      @close_turn(:dropped)
      @has_ended = true
    }
  }
}

// A word list here has one line, or none.
fn Model.lines_shown(self, viewer: Int, author: Int) -> List<Text> {
  list = @writings[author].word_list
  may_read = viewer == author
    or @stops.any(it => it.player == viewer and it.source == author)
    or (@has_ended and @with_status(:passed).has(author))
  if may_read and list != "" { [list] } else { [] }
}

// Tries every order.
fn Model.most_reached(self, language: Int, left: [Int]) -> Int {
  takers = left.filter(player => not @knows_a_relative(player, language))
  takers.map(player => @reach_from(player, left)).max() else 0
}

fn Model.reach_from(self, player: Int, left: [Int]) -> Int {
  1 + @most_reached(player, left.filter(it => it != player))
}

// Only the first player has to be at home.
fn Model.longest_order(self, language: Int) -> Int {
  @takers(language).map(player => @reach_from(player, @waiting)).max() else 0
}

// ## The real relay

const names: List<Text> = ["Ann", "Bo", "Cy", "Di", "Ed"]

data Relay { id: Text, members: List<Member>, since: Checkpoint }

// Fails if the server refuses the step.
fn Relay.send(edit self, model: Model, actor: Int, step: Step) {
  (me, ids) = (copy @members[actor], @members.map(it => copy it.id))
  match step {
    :restart => {
      kill()
      start([])
    }
    :next_day => wait(24h)
    :set_turn_days(days) => me.set_turn_days(@id, days)
    :extend(player, days) => me.extend(@id, ids[player], days)
    :go_away(first, last) => me.go_away(first, last)
    :stay_home => for it in me.client.send(Server.absences.mine()) {
      me.client.send(Server.absences.remove(it.id))
    }
    :set_known(language, is_known) =>
      me.client.send(Server.knowledge.set_known(@members[language].language_id, is_known))
    :set_parent(parent) =>
      set_parent(me.client, me.language_id, parent.map(it => copy @members[it].language_id))
    :set_disabled(player, is_disabled) => {
      me.client.send(Server.people.set_disabled(ids[player], is_disabled))
      if model.disabled.has(player) and not is_disabled {
        @members[player].client = signed_in(names[player])
      }
    }
    :withdraw_credit(language) =>
      me.client.send(Server.languages.withdraw_credit(@members[language].language_id))
    :credit(language) =>
      me.client.send(Server.languages.credit(@members[language].language_id, ids[language]))
    :sign_up => me.sign_up(@id)
    :remove(player) => me.remove(@id, ids[player])
    :write(writing) => me.write(@id, writing)
    :pass_on(next) => me.client.send(
      Server.turns.pass_on(@id, Seen.of(model.writings[actor]), next.map(it => copy ids[it]))
    )
    :hand_on(source, next) => me.hand_on(@id, ids[source], ids[next])
    :drop(player) => me.drop(@id, ids[player])
    :end => me.end(@id, model.holder().map(it => copy ids[it]))
  }
}

fn Relay.number_of(self, id: Str) -> Int {
  @members.find_where(it => it.id == id) else panic("a stranger")
}

fn day_of(date: time.Date) -> Int { 1 + time.days_between(march_day(1), date) }

fn Relay.holder(self) -> Int? {
  open = @members[staff].progress(@id).turns.first_where(it => it.status is :writing)
  open.map(it => @number_of(it.player.id))
}

fn Relay.compare(self, model: Model, viewer: Int) {
  mails = @since.outgoing_calls("MAIL")
  expect mails.count(it => it.contains("This is a reminder")) == model.reminders
  expect mails.count(it => it.contains("but now someone can")) == model.unstuck_mails

  if model.disabled.has(viewer) { return }
  me = @members[viewer]
  source =
    model.stops.first_where(it => it.player == viewer)?.source.map(it => copy model.writings[it])
  received = source.map(it => Clue { text: it.text, word_list: it.word_list, notes: it.notes })
  expect me.desk(@id) == Desk { received, own: model.writings[viewer] }

  entry = me.client.send(Server.languages.entry(me.language_id))
  expect (entry.keeper, entry.is_invention) == (names[viewer], model.is_invention[viewer])
  expect me.client.send(Server.knowledge.speakers(me.language_id)).any(it => it.is_me)
    == model.known.has((viewer, viewer))

  progress = me.progress(@id)
  expect progress.waiting.map(it => @number_of(it.id)) == model.waiting
  expect progress.turns.map(it => (@number_of(it.player.id), it.status, it.ran_out))
    == model.stops.map(it => (it.player, it.status, it.ran_out))
  expect me.deadline(@id).map(it => day_of(time.date(it))) == model.deadline()

  revealed = model.with_status(:passed).filter(_ => model.has_ended)
  expect me.client.send(Server.story.chapters(@id))
      .map(it => (@number_of(it.player.id), it.writing))
    == revealed.map(it => (it, copy model.writings[it]))

  for author, member in @members {
    rows = me.client.send(Server.words.page(member.language_id, "", 1)).rows
    expect rows.flat_map(row => row.meanings.map(it => "{row.word} = {it.text}"))
      == model.lines_shown(viewer, author)
  }

  upcoming = me.client.send(Server.lineup.next(@id))
  expect (upcoming is none) == model.has_ended
  if upcoming is some(it) { @compare_lineup(model, viewer, it) }
}

fn Relay.compare_lineup(self, model: Model, viewer: Int, upcoming: lineup.Lineup) {
  newest = model.newest()
  listed = (upcoming.planned + upcoming.left_out).map(
    it => (@number_of(it.player.id), it.conflict is none)
  )
  expect listed.sorted() == model.waiting.sorted().map(it => (it, model.eligible(newest).has(it)))
  expect @number_of(upcoming.latest.id) == newest
  expect upcoming.planned.size == model.longest_order(newest)
  for it in upcoming.planned + upcoming.left_out {
    free_from = it.away?.free_from.map(day_of) else model.today
    expect free_from == model.free_from(@number_of(it.player.id))
  }

  by_freedom = model.eligible(newest).sorted_by(it => model.free_from(it))
  expect upcoming.free_first.map(it => @number_of(it.player.id))
    == if model.takers(newest).is_empty() { by_freedom.first() } else { none }
  expect upcoming.suggested_id == upcoming.planned.first()?.player.id
  expect upcoming.may_hand_on == (model.holder() is none and [newest, host].has(viewer))

  held = model.stops.first_where(it => it.status == :writing)?.source
  expect (upcoming.holder_conflict is not none)
    == (held is some(language) and model.knows_a_relative(newest, language))
}

// ## Choosing steps

// Anyone may try anything, but steps that move the text along are the likeliest.
fn Model.random_step(self, edit rng: random.Rng, number: Int, is_late: Bool) -> (Int, Step) {
  (anyone, other) = (rng.below(players), rng.below(players))
  author = if rng.below(4) == 0 { anyone } else { @newest() }
  next = if rng.below(3) == 0 { some(other) } else { @takers(author).first() }
  first_day = max(1, @today + rng.below(6) - 2)
  helper = [anyone, author, host][rng.below(3)]
  writing = (author, Step.write(random_writing(edit rng, number)))
  passing = (author, Step.pass_on(next))
  handing = (helper, Step.hand_on(author, next else other))
  match rng.below(52) {
    0..=5 => (anyone, :sign_up)
    6 => (anyone, :remove(other))
    7..=8 => (anyone, :set_known(other, rng.below(3) == 0))
    9..=10 => (anyone, :set_parent(if rng.below(3) == 0 { some(other) } else { none }))
    11 => writing
    12 => passing
    13 => handing
    14 => (helper, :drop(author))
    15 => (anyone, if is_late { :end } else { :restart })
    16 => (if rng.below(4) == 0 { anyone } else { staff }, :set_disabled(other, true))
    17..=18 => (staff, :set_disabled(@disabled.first() else other, false))
    19..=20 => ([anyone, other, staff][rng.below(3)], :withdraw_credit(other))
    21..=22 => ([anyone, staff][rng.below(2)], :credit(@is_invention.find(false) else other))
    23..=24 => (helper, :set_turn_days(TurnDays.of(rng.below(4) + 1)))
    25..=26 => (helper, :extend(author, if rng.below(3) == 0 { 2 } else { 1 }))
    27..=29 => (anyone, :go_away(first_day, max(1, first_day + rng.below(5) - 1)))
    30 => (anyone, :stay_home)
    31..=39 if @today < 24 => (anyone, :next_day)
    _ if @holder() is none => handing
    _ if @writings[author] == Writing {} => writing
    else => passing
  }
}

// Each part is different from every other, and one may be missing.
fn random_writing(edit rng: random.Rng, number: Int) -> Writing {
  missing = rng.below(12)
  parts = List.filled_by(
    4,
    part => state.ShortText.of(if part == missing { "" } else { "part {part} = step {number}" })
      else panic("too long"),
  )
  Writing { text: parts[0], word_list: parts[1], notes: parts[2], meaning: parts[3] }
}

test "the server agrees with a plain model of a relay" (seed: u32) with scenarios {
  set_time_limit(2m)
  play(() => {
    members: List<Member> = [
      member("Ann", "Velish"), member("Bo", "Oru"), member("Cy", "Kethri"), member("Di", "Tal"),
      member("Ed", "Yun"),
    ]
    signed_in("admin").send(Server.people.set_role(members[staff].id, :staff))
    var relay = Relay { id: members[host].start("The Fox"), members, since: checkpoint() }
    var model = Model {}, rng = random.new(seed)
    for number in 0..=150 {
      (actor, step) = match number {
        0 => (host, Step.set_turn_days(TurnDays.of(rng.below(3) + 1)))
        142 => (staff, Step.set_disabled(host, rng.below(2) == 0))
        143 => (rng.below(players), Step.end)
        144 => (staff, Step.end)
        145 => (host, Step.end)
        else => model.random_step(edit rng, number, number > 115)
      }

      is_accepted = {
        relay.send(model, actor, step)
        true
      } catch refusal {
        expect refusal.kind is :invalid | :forbidden | :not_found
          or (refusal.kind is :signed_out and model.disabled.has(actor))
        false
      }

      expect (number, actor, step, is_accepted) == (number, actor, step, model.allows(actor, step))
      if is_accepted { model.apply(actor, step) }
      wait(3s)  // for the server's own steps and mail
      model.watch_passage()
      if step is :next_day {
        model.keep_deadline(relay.holder())
        model.watch_passage()
      }

      relay.compare(model, number % players)
    }

    for viewer in 0..players { relay.compare(model, viewer) }
  })
}
