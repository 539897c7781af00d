// A turn's deadline, from the hand-over until it runs out.
import test_tabs { css, open_blank_tab }
import server/scenarios { checkpoint }
import ./club { Club, dog, fox, march, new_club, timed_club, wait_until }
import ./main { play }
import ./notices { last_mail, mail_counts }
import ./state

with scenarios

test "a turn length is 2 to 30 whole days, and there's none unless the host sets one" {
  play(() => {
    Club { ann, bo, relay, .. } = new_club()
    for (days, status) in [("1", 400), ("31", 400), ("2.5", 400), ("2", 200), ("30", 200)] {
      details = `{"title": "Owl", "turn_days": ` + days + "}"
      body = `{"language_id": "` + ann.language_id + `", "details": ` + details + "}"
      expect (days, ann.client.post("/_calls/relays/start", body).status()) == (days, status)
    }

    expect bo.set_turn_days(relay, 3) fails e and e.kind is :forbidden
    bo.sign_up(relay)
    ann.pass(relay, fox, bo.id)
    expect ann.progress(relay).details.turn_days is none and ann.deadline(relay) is none
    ann.set_turn_days(relay, 3)
    expect ann.deadline(relay) is none
  })
}

test "a deadline goes by the length at its hand-over, and the opening has none" {
  play(() => {
    Club { ann, bo, cy, relay, .. } = timed_club()
    for player in [copy bo, copy cy] { player.sign_up(relay) }
    expect ann.deadline(relay) is none
    since = checkpoint()
    ann.pass(relay, fox, bo.id)
    expect mail_counts(since) == [0, 1, 0, 0]
    expect last_mail(since, "Bo").contains("You have until 10:00 UTC on March 4, 2027.")
    for days in [some(2), none, some(5)] {
      ann.set_turn_days(relay, days.map(it => state.TurnDays.of(it) else panic("out of range")))
      expect ann.deadline(relay) == march(4, "10:00")
    }

    wait_until(4, "09:55")
    bo.pass(relay, dog, cy.id)
    expect ann.deadline(relay) == march(9, "09:55")
    wait_until(4, "09:59")
    later = checkpoint()
    wait_until(4, "10:05")
    expect mail_counts(later) == [0, 0, 0, 0]
    expect ann.progress(relay).turns.map(it => it.status) == [:passed, :passed, :writing]
  })
}

// ## Through the page

test "the host sets a length, which a player sees before signing up" with test_tabs {
  play(() => {
    Club { ann, bo, relay, .. } = new_club()
    expect bo.client.open_tab("/relays/{relay}").is_visible("There's no time limit on a turn.")
    is_new = each(true, false)
    tab = ann.client.open_tab(if is_new { "/" } else { "/relays/{relay}" })
    tab.click(if is_new { "Start a relay" } else { "Edit" })
    tab.type("Title", "The Owl")
    for days in ["1", "31", "3"] {
      tab.type("Days for each turn", days)
      tab.click(if is_new { "Start" } else { "Save" })
      expect tab.is_visible("Enter 2 to 30 whole days, or leave this blank.") == (days != "3")
    }

    visitor = bo.client.open_tab(tab.address())
    expect visitor.is_visible("Sign up")
      and visitor.is_visible("Each player gets 3 days, and then the text moves on without them.")
  })
}

test "the route, the desk and the home page give the deadline in the reader's time zone"
    with test_tabs {
  play(() => {
    Club { ann, bo, relay, .. } = timed_club()
    bo.sign_up(relay)
    ann.pass(relay, fox, bo.id)
    (zone, clock) = each(("UTC", "10:00 AM"), ("Asia/Tokyo", "7:00 PM"))
    due = "Due by Mar 4, 2027, {clock}."
    bo.client.open_tab("/", browser: "bo").close()  // This signs that browser in.
    tab = open_blank_tab("bo")
    tab.set_time_zone(zone)
    tab.visit("/")
    expect tab.has_text(css(".callout"), "It's your turn in The Fox. {due}")
    tab.click("Go to your desk")
    expect tab.has_text(css("#own"), due)
    tab.click("Route")
    expect tab.has_text(css("#turns .writing"), due)
  })
}
