import random
import tasks
import test_tabs { css }
import server/backend
import server/saved_state
import server/scenarios { anonymous, becomes_true, kill, wait }
import ./account { joined }
import ./catalog_helpers { invent }
import ./club { Club, dog, fox, member, new_club }
import ./main { play }

with scenarios

test "a relay begins with its host's turn, and anyone who is signed in can watch" {
  play(() => {
    Club { ann, bo, relay, .. } = new_club()
    seen = bo.progress(relay)
    expect seen.host == "Ann" and not seen.is_host and seen.my_part is :watching
    expect seen.turns.map(turn => (turn.player.language, turn.status)) == [("Velish", :writing)]
    expect ann.progress(relay).my_part is :writing
    expect anonymous().send(Server.relays.one(relay)) fails e and e.kind is :signed_out
  })
}

test "a host opens in a language that they invented, and runs at most ten relays" {
  play(() => {
    Club { ann, bo, .. } = new_club()
    in_oru = Server.relays.start(RelayDetails { title: "Owl" }, bo.language_id)
    expect ann.client.send(in_oru) fails e and e.message == "Choose a language that you invented."

    for _ in 2..=10 { _ = ann.start("Owl") }
    expect ann.start("Owl") fails e and e.message.contains("End one first")
    _ = bo.start("Hare")
    expect bo.client.send(Server.relays.running())[0].details.title == "Hare"
  })
}

const too_many = "You can start 20 relays in any 24 hours. Try again later."

test "an account starts 20 relays in 24 hours, even if it ends them" {
  play(() => {
    (ann, bo) = (member("Ann", "Velish"), member("Bo", "Oru"))
    for _ in 1..=20 { ann.end(ann.start("Owl"), ann.id) }
    expect ann.start("Owl") fails e and e.message == too_many
    kill()
    scenarios.start([])
    expect ann.start("Owl") fails e and e.message == too_many
    _ = bo.start("Hare")

    wait(23h + 55m)
    expect ann.start("Owl") fails e and e.message == too_many
    wait(10m)
    _ = ann.start("Owl")
  })
}

test "of several starts at once, only one gets an account's last place" {
  play(() => {
    ann = member("Ann", "Velish")
    for _ in 1..=19 { ann.end(ann.start("Owl"), ann.id) }
    starting = Server.relays.start(RelayDetails { title: "Hare" }, ann.language_id)
    statuses = tasks.map_index(3, _ => ann.client.post_call(starting).status())
    expect statuses.sorted() == [200, 400, 400]
  })
}

// These often add up to a day exactly, or to a moment more or less.
const gaps: [Duration] = [1ms, 12h - 1ms, 12h, 24h]

test "a start is refused just if it would be an account's 21st in 24 hours" (seed: u32) {
  var rng = random.new(seed), db = State {}, now = Moment.epoch()
  var started = List<(Text, Moment)>()
  for host_id in ["ann", "ann2"] {
    db.languages.insert(host_id, state.Language {
      name: "Oru",
      keeper_id: host_id,
      is_invention: true,
    })
  }

  for number in 0..200 {
    if rng.below(25) == 0 { now += gaps[rng.below(gaps.size)] }
    host_id = if rng.below(3) == 0 { "ann2" } else { "ann" }
    host = backend.fake_user(host_id)
    var tx = saved_state.fake_tx(host_id, now)
    id = some(start(host, edit db, edit tx, RelayDetails { title: "Owl" }, host_id)) catch _ {
      none
    }

    expect (id is not none)
      == (started.count(((who, time)) => who == host_id and now - time < 24h) < 20)
    if id is some(relay) {
      started.push((host_id, now))

      // The relay is ended under another id, since fake changes at one moment get the same ids.
      row = db.relays.get(relay) else panic("it was just started")
      db.relays.insert("{number}", Relay { ..row, ended_at: now })
      db.relays.remove(relay)
      db.turns.remove((relay, host_id))
    }
  }
}

test "only the host can retitle a relay" {
  play(() => {
    Club { ann, bo, relay, .. } = new_club()
    retitle = Server.relays.update(
      relay,
      Edit.of(RelayDetails { title: "The Fox" }, RelayDetails { title: "Owl" }),
    )
    expect bo.client.send(retitle) fails e and e.message == "Only the host can do that."
    _ = ann.client.send(retitle)
    expect bo.progress(relay).details.title == "Owl"
  })
}

test "finished stories come a page at a time, last ended first" {
  play(() => {
    Club { ann, relay, .. } = new_club()
    for number in 1..=25 {
      if number == 20 { wait(24h) }
      ann.end(ann.start(Title.of("{number}") else never), ann.id)
    }

    ann.end(relay, ann.id)
    first = ann.client.send(Server.relays.ended(none))
    expect first.relays.size == 24 and first.relays[0].id == relay
    expect ann.client.send(Server.relays.ended(first.next)).relays.map(it => it.details.title)
      == ["2", "1"]
  })
}

// ## Through the page

test "a newcomer is asked to register a language before they start a relay" with test_tabs {
  play(() => {
    tab = joined("ann").open_tab("/")
    expect tab.is_visible("No relay is under way.") and not tab.is_visible("Start a relay")
    tab.click("Register your language")
    expect tab.address() == "/my-languages"
  })
}

test "a host starts a relay in one of their languages" with test_tabs {
  play(() => {
    bo = new_club().bo
    second = invent(bo.client, "Deep Oru")
    tab = bo.client.open_tab("/")
    tab.click("Start a relay")
    tab.type("Title", "The Owl")
    tab.type("You'll write the opening in", second)
    tab.click("Start")
    started = copy bo.client.send(Server.relays.running())[0]
    expect started.details.title == "The Owl" and started.turns[0].player.language == "Deep Oru"
    expect tab.address() == "/relays/{started.id}"
  })
}

test "each relay's tile counts the passages that were passed on, and says who has the text"
    with test_tabs {
  play(() => {
    Club { ann, bo, cy, di, relay } = new_club()
    for player in [copy bo, copy cy, copy di] { player.sign_up(relay) }
    ann.pass(relay, fox, bo.id)
    ann.drop(relay, bo.id)
    tab = cy.client.open_tab("/")
    expect tab.texts(css("#running .summary")) == ["1 passage · 2 waiting · nobody holds it"]
    expect tab.texts(css(".tile .badge")) == ["You're waiting"]
    stalled = "Nobody holds the text in The Fox."
    expect ann.client.open_tab("/").is_visible(stalled) and not tab.is_visible(stalled)

    ann.hand_on(relay, ann.id, cy.id)
    expect becomes_true(15s, () => tab.is_visible("It's your turn in The Fox."))
    expect tab.texts(css("#running .summary")) == ["1 passage · 1 waiting · with Cy"]
    expect tab.count(css(".beads i")) == 3

    cy.pass(relay, dog, di.id)
    ann.end(relay, di.id)
    tab.reload()
    expect tab.texts(css("#ended .summary")) == ["2 passages"]
      and tab.count(css("#running li")) == 0
  })
}

test "the host retitles a relay" with test_tabs {
  play(() => {
    Club { ann, relay, .. } = new_club()
    tab = ann.client.open_tab("/relays/{relay}")
    tab.click("Edit")
    tab.type("Title", "The Owl")
    tab.click("Save")
    expect tab.texts(css("h1")) == ["The Owl"]
  })
}
