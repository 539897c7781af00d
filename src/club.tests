// A small club for the scenes to share. Each player has one language:
//
//     Latin ─┬─ Spanish       Proto-Oru ── Oru (Bo)       Kethri (Cy)       Tal (Di)
//            └─ Velish (Ann)
//
// Di also knows Spanish, and so can't be handed Velish.
import calls { Edit, ExportCall, Seen }
import tasks
import time
import server/scenarios { TestClient, checkpoint, wait }
import ./absences
import ./account { joined, signed_in }
import ./catalog_helpers { add_natural, invent, learn }
import ./deadlines { ExtraDays }
import ./knowledge
import ./lineup { Candidate, Lineup }
import ./passages { Desk, WordList, Writing }
import ./people { id_of }
import ./queue
import ./relays { Progress, RelayDetails }
import ./state { Title, TurnDays }
import ./turns

pub const fox = Writing {
  text: "Sa miren tolu-ek sa ketha.",
  word_list: "sa = the\nmiren = fox\ntolu = steal\n-ek = past\nketha = moon",
  notes: "The verb follows its subject.",
  meaning: "The fox stole the moon.",
}

pub const dog = Writing {
  text: "Puka nawa hemi.",
  word_list: "puka = dog\nnawa = took\nhemi = moon",
  meaning: "The dog took the moon.",
}

// Returns words such as "w007".
pub fn numbered(first: Int, last: Int) -> List<Text> {
  List.filled_by(last - first + 1, i => "w{(first + i).zero_pad(3)}")
}

pub fn numbered_list(count: Int) -> Text {
  numbered(1, count).map(it => "{it} = one thing").join("\n")
}

pub data Member { client: TestClient, id: Text, language_id: Text }

// `relay` is the id of one that Ann has just started.
pub data Club { ann: Member, bo: Member, cy: Member, di: Member, relay: Text }

pub fn member(name: Str, language: Title, parent_id: Text? = none) -> Member {
  client = joined(name)
  language_id = invent(client, language, parent_id)
  id = client.send(Server.knowledge.speakers(language_id))[0].id
  Member { client, id, language_id }
}

// The admin has no language, and so can't play.
pub fn the_admin() -> Member {
  client = signed_in("admin")
  Member { client, id: id_of(client, "admin"), language_id: "" }
}

pub fn new_club() -> Club {
  scholar = joined("Scholar")
  latin = add_natural(scholar, "Latin")
  (ann, bo) =
    (member("Ann", "Velish", latin), member("Bo", "Oru", add_natural(scholar, "Proto-Oru")))
  (cy, di) = (member("Cy", "Kethri"), member("Di", "Tal"))
  learn(di.client, add_natural(scholar, "Spanish", latin))
  relay = ann.start("The Fox")
  Club { ann, bo, cy, di, relay }
}

// The same club at 10:00 UTC on March 1, whose relay has turns of 3 days.
pub fn timed_club() -> Club {
  club = new_club()
  club.ann.set_turn_days(club.relay, 3)
  wait_until(1, "10:00")
  club
}

// Returns a time in March 2027, in UTC.
pub fn march(day: Int, clock: Str) -> Moment {
  time.parse("2027-03-{day.zero_pad(2)}T{clock}:00Z") else panic("there's no such time")
}

pub fn march_day(day: Int) -> time.Date { time.date(march(day, "00:00")) }

pub fn wait_until(day: Int, clock: Str) {
  wait(march(day, clock) - Moment.from_ms(checkpoint().at) + 1ms)
}

// ## What a member does

pub fn Member.start(self, title: Title) -> Text {
  @client.send(Server.relays.start(RelayDetails { title }, @language_id))
}

pub fn Member.set_turn_days(self, relay: Str, turn_days: TurnDays?) {
  was = @progress(relay).details
  _ = @client.send(Server.relays.update(relay, Edit.of(was, RelayDetails { ..was, turn_days })))
}

// Returns the open turn's deadline, to the minute.
pub fn Member.deadline(self, relay: Str) -> Moment? {
  @progress(relay).turns.filter_map(it => it.deadline).first()?.round_down(1m)
}

pub fn Member.sign_up(self, relay: Str) { @client.send(Server.queue.sign_up(relay, @language_id)) }

pub fn Member.leave(self, relay: Str) { @remove(relay, @id) }

// Takes a player out of the queue.
pub fn Member.remove(self, relay: Str, player_id: Str) {
  @client.send(Server.queue.remove(relay, player_id))
}

pub fn Member.progress(self, relay: Str) -> Progress { @client.send(Server.relays.one(relay)) }

pub fn Member.desk(self, relay: Str) -> Desk { @client.send(Server.passages.desk(relay)) }

pub fn Member.write(self, relay: Str, writing: Writing) {
  _ = @client.send(Server.passages.save(relay, Edit.of(@desk(relay).own, writing)))
}

pub fn Member.lineup(self, relay: Str) -> Lineup {
  @client.send(Server.lineup.next(relay)) else panic("the relay has ended")
}

pub fn names(candidates: [Candidate]) -> List<Text> { candidates.map(it => it.player.name) }

// Writes a passage and passes it on.
pub fn Member.pass(self, relay: Str, writing: Writing, next_id: Text?) {
  @write(relay, writing)
  @client.send(Server.turns.pass_on(relay, Seen.of(writing), next_id))
}

pub fn Member.hand_on(self, relay: Str, source_id: Str, next_id: Str) {
  @client.send(Server.turns.hand_on(relay, source_id, next_id))
}

pub fn Member.drop(self, relay: Str, player_id: Str) {
  @client.send(Server.turns.drop(relay, player_id))
}

pub fn Member.extend(self, relay: Str, player_id: Str, days: ExtraDays) {
  @client.send(Server.deadlines.extend(relay, player_id, days))
}

// Lists an absence in March, and returns its id.
pub fn Member.go_away(self, first_day: Int, last_day: Int) -> ignorable Text {
  @client.send(Server.absences.add(march_day(first_day), march_day(last_day)))
}

pub fn Member.end(self, relay: Str, holder_id: Text?) {
  @client.send(Server.turns.end_relay(relay, Seen.of(holder_id)))
}

// The admin does this. A player who is enabled has to sign in again.
pub fn Member.set_disabled(self, is_disabled: Bool) {
  signed_in("admin").send(Server.people.set_disabled(@id, is_disabled))
}

// ## What several do

// The host opens, the player follows with this word list, and the host ends the relay.
pub fn play_out(host: Member, player: Member, relay: Str, list: Str) {
  player.sign_up(relay)
  host.pass(relay, fox, player.id)
  player.pass(relay, Writing { ..dog, word_list: WordList.of(list) else panic("too long") }, none)
  host.end(relay, none)
}

// Sends the calls together, in whichever order the simulation picks, and says which were accepted.
pub fn race(attempts: [(Member, ExportCall<()>)]) -> List<Bool> {
  tasks.map_index(attempts.size, i => attempts[i].0.client.post_call(attempts[i].1).status() == 200)
}
