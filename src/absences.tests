import random
import test_tabs { css }
import server/scenarios { becomes_true, wait }
import ./catalog_helpers { learn }
import ./club {
  Club, Member, fox, march, march_day, member, names, new_club, the_admin, timed_club, wait_until,
}
import ./lineup { Away }
import ./main { play }
import ./state { Absence, Relay, TurnDays }

with scenarios

fn listed(player: Member) -> List<(Int, Int)> {
  player.client.send(Server.absences.mine())
    .map(it => (Int(it.first_day.day), Int(it.last_day.day)))
}

test "a player lists up to ten absences, and one that's over or removed makes room" {
  play(() => {
    bo = member("Bo", "Oru")
    ids = List.filled_by(10, i => bo.go_away(10 - i, 10 - i))
    expect listed(bo) == List.filled_by(10, i => (i + 1, i + 1))
    expect bo.go_away(20, 21) fails e and e.message.contains("up to 10 absences")

    bo.client.send(Server.absences.remove(ids[0]))
    bo.go_away(20, 21)
    wait_until(1, "23:59")
    expect listed(bo)[0] == (1, 1)
    expect bo.go_away(22, 23) fails e and e.message.contains("up to 10 absences")
    wait_until(2, "00:00")
    expect listed(bo)[0] == (2, 2)
    bo.go_away(22, 23)
    expect listed(bo)[8..] == [(20, 21), (22, 23)]
  })
}

test "an absence is refused if it ends before it begins, or is over" {
  play(() => {
    bo = member("Bo", "Oru")
    expect bo.go_away(9, 8) fails e and e.message == "An absence can't end before it begins."
    wait_until(5, "00:00")
    expect bo.go_away(1, 4) fails e and e.message.contains("already over")
    bo.go_away(1, 5)
    expect listed(bo) == [(1, 5)]
  })
}

test "nobody else adds, removes or sees a player's absence" {
  play(() => {
    Club { bo, cy, .. } = new_club()
    id = bo.go_away(4, 10)
    for other in [the_admin(), cy] {
      other.go_away(5, 10)
      expect other.client.send(Server.absences.remove(id)) fails e and e.kind is :not_found
      expect listed(other) == [(5, 10)] and listed(bo) == [(4, 10)]
    }
  })
}

// ## Being away for a turn

test "a player whose absence overlaps the turn keeps their place, but can't be handed it" {
  play(() => {
    Club { ann, bo, cy, relay, .. } = timed_club()
    other = ann.start("The Owl")
    bo.sign_up(other)
    for player in [copy bo, copy cy] { player.sign_up(relay) }
    bo.go_away(4, 10)
    cy.go_away(5, 10)
    upcoming = ann.lineup(relay)
    expect upcoming.suggested_id == cy.id and names(upcoming.planned) == ["Cy", "Bo"]
    expect upcoming.planned.map(it => it.away) == [none, some(Away { free_from: march_day(11) })]
    expect upcoming.free_first is none
    expect ann.pass(relay, fox, bo.id) fails e and e.message == "Bo is away for this turn."
    expect ann.pass(relay, fox, none) fails e and e.message.contains("Someone can take")

    ann.pass(other, fox, bo.id)
    bo.go_away(1, 1)
    expect bo.progress(other).my_part is :writing
    for it in bo.client.send(Server.absences.mine()) {
      bo.client.send(Server.absences.remove(it.id))
    }

    expect ann.lineup(relay).suggested_id == bo.id
  })
}

test "a player who is away can't be first in the order, but counts for its later places" {
  play(() => {
    Club { ann, bo, cy, relay, .. } = timed_club()
    ed = member("Ed", "Yun")
    for player in [bo, copy cy, copy ed] { player.sign_up(relay) }
    learn(ed.client, cy.language_id)
    learn(cy.client, ed.language_id)
    ed.go_away(1, 1)
    expect names(ann.lineup(relay).planned) == ["Cy", "Bo", "Ed"]
    ed.leave(relay)
    expect names(ann.lineup(relay).planned) == ["Bo", "Cy"]
  })
}

test "the eligible player who is free first is named, and a tie goes to the longest wait" {
  play(() => {
    Club { ann, bo, cy, di, relay } = timed_club()
    ed = member("Ed", "Yun")
    for player in [copy di, copy ed, copy cy, copy bo] { player.sign_up(relay) }
    di.go_away(1, 2)
    bo.go_away(1, 10)
    cy.go_away(2, 10)
    _ = ed.client.send(
      Server.absences.add(march_day(1), time.date(Moment.from_ms(time.max_millis)))
    )
    upcoming = ann.lineup(relay)
    expect upcoming.suggested_id is none and upcoming.free_first?.player.name == "Cy"
    expect upcoming.left_out[1].away == Away { free_from: none }

    // A turn that began on the 11th would run into this.
    cy.go_away(14, 14)
    expect ann.lineup(relay).free_first?.player.name == "Bo"
    expect ann.lineup(relay).left_out[2].away == Away { free_from: march_day(15) }
  })
}

test "a deadline's hand-over skips a player who is away by then" {
  play(() => {
    Club { ann, bo, cy, relay, .. } = timed_club()
    ed = member("Ed", "Yun")
    for player in [copy bo, copy cy, copy ed] { player.sign_up(relay) }
    cy.go_away(7, 7)
    is_ed_away = each(true, false)
    if is_ed_away { ed.go_away(4, 4) }
    ann.pass(relay, fox, bo.id)
    wait_until(4, "10:01")
    expect (ed.progress(relay).my_part is :writing) == not is_ed_away
    expect bo.progress(relay).my_part is :dropped and cy.progress(relay).my_part is :waiting
  })
}

test "being away and the first free day agree with trying each day" (days: TurnDays?, seed: u32) {
  var db = State {}, rng = random.new(seed), absent = Set<Int>()
  now = march(1, "00:00") + [0s, 10h, 24h - 1us][rng.below(3)]
  db.relays.insert("r", Relay { title: "Fox", host_id: "ann", began_at: now, turn_days: days })
  for number in 0..rng.below(11) {
    first = rng.below(60) - 10
    last = first + rng.below(8)
    for day in first..=last { _ = absent.add(day) }
    (first_day, last_day) = (time.date(now + 24h * first), time.date(now + 24h * last))
    db.absences.insert(("bo", "{number}"), Absence { first_day, last_day })
  }

  var free = 0
  while absent.any(day => free <= day <= free + (days else 0)) { free += 1 }
  expect db.would_miss_turn("r", "bo", now) == (free > 0)
  expect db.free_from("r", "bo", now) == time.date(now + 24h * free)
  expect not db.would_miss_turn("r", "b", now)
}

// ## Through the page

test "the page shows who is away and until when, and doesn't offer them" with test_tabs {
  play(() => {
    Club { ann, bo, cy, relay, .. } = timed_club()
    for player in [copy bo, copy cy] { player.sign_up(relay) }
    bo.go_away(4, 10)
    cy.go_away(5, 10)
    ann.write(relay, fox)
    tab = ann.client.open_tab("/relays/{relay}?tab=route")
    expect tab.texts(css("#planned small"))
      == ["Could go next", "Away, and free from Mar 11, 2027 (UTC)"]
    tab.click("Your desk")
    tab.click("Pass it on…")
    expect tab.is_checked("Cy") and tab.is_disabled("Bo")
  })
}

test "for a player who knows a relative and is away too, the route gives both, and the dialog one"
    with test_tabs {
  play(() => {
    Club { ann, bo, di, relay, .. } = timed_club()
    for player in [copy di, bo] { player.sign_up(relay) }
    di.go_away(2, 10)
    ann.write(relay, fox)
    tab = ann.client.open_tab("/relays/{relay}?tab=route")
    expect tab.texts(css("#planned .who")) == ["Bo in Oru", "Di in Tal"]
    expect tab.texts(css("#planned small")) == [
      "Could go next",
      "Can't go next: knows Spanish, which shares the ancestor Latin with Velish · Away, and free from Mar 11, 2027 (UTC)",
    ]

    tab.click("Your desk")
    tab.click("Pass it on…")
    expect tab.texts(css(".choices small"))
      == ["Will translate into Oru", "Knows Spanish, which shares the ancestor Latin with Velish"]
  })
}

test "a selected player who turns out to be away is lost, even if only midnight has come"
    with test_tabs {
  play(() => {
    Club { ann, bo, cy, relay, .. } = timed_club()
    for player in [copy bo, copy cy] { player.sign_up(relay) }
    id = bo.go_away(5, 10)
    ann.write(relay, fox)
    wait_until(1, "23:59")
    tab = ann.client.open_tab("/relays/{relay}")
    tab.click("Pass it on…")
    expect tab.is_checked("Bo")
    expect becomes_true(75s, () => tab.is_visible("Bo can't take it, and is away."))
    bo.client.send(Server.absences.remove(id))
    expect becomes_true(
      15s,
      () => tab.is_visible("Bo couldn't take it for a while, so choose again."),
    )
    expect tab.count(css(".choices :checked")) == 0
  })
}

test "if every eligible player is away, the page says who is free first, and the author can lock"
    with test_tabs {
  play(() => {
    Club { ann, bo, di, relay, .. } = timed_club()
    for player in [copy bo, di] { player.sign_up(relay) }
    bo.go_away(1, 10)
    ann.write(relay, fox)
    words = "Every eligible player is away. Bo is free first, from Mar 11, 2027 (UTC)."
    expect bo.client.open_tab("/relays/{relay}").is_visible(words)
    tab = ann.client.open_tab("/relays/{relay}")
    tab.click("Pass it on…")
    expect tab.is_visible(words) and not tab.screen().contains("No eligible player remains")
    tab.click("Lock my passage")
    expect tab.is_visible(words) and not tab.screen().contains("No eligible player remains")
    expect ann.progress(relay).my_part is :passed
  })
}

test "a player adds an absence, is told why another won't do, and removes the first"
    with test_tabs {
  play(() => {
    tab = member("Bo", "Oru").client.open_tab("/")
    tab.click("Away")
    expect tab.screen().contains("Both days are included, and are in UTC.")
    for (first_day, last_day) in [(4, 10), (9, 8)] {
      tab.type("First day", "{march_day(first_day)}")
      tab.type("Last day", "{march_day(last_day)}")
      tab.click("Add")
    }

    expect tab.is_visible("An absence can't end before it begins.")
    expect tab.texts(css("#absences li > div")) == ["Mar 4, 2027 to Mar 10, 2027"]
    tab.click("Remove Mar 4, 2027 to Mar 10, 2027")
    expect tab.is_visible("You've listed no absence.")
  })
}
