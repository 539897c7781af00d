// A turn's deadline, from the hand-over until it runs out.
import calls { Seen }
import test_tabs { css, open_blank_tab }
import server/scenarios { becomes_true, checkpoint, kill, set_peer, start, wait }
import ./catalog_helpers { learn }
import ./club {
  Club, Member, dog, fox, march, member, new_club, race, the_admin, timed_club, wait_until,
}
import ./mail_helpers { last_mail, mail_counts }
import ./main { play }
import ./state { TurnStatus }
import ./story

with scenarios

test "a turn length is 2 to 30 whole days, and there's none unless the host sets one" {
  play(() => {
    Club { ann, bo, relay, .. } = new_club()
    for (days, status) in [("1", 400), ("31", 400), ("2.5", 400), ("2", 200), ("30", 200)] {
      details = `{"title": "Owl", "turn_days": ` + days + "}"
      body = `{"language_id": "` + ann.language_id + `", "details": ` + details + "}"
      expect (days, ann.client.post("/_calls/relays/start", body).status()) == (days, status)
    }

    expect bo.set_turn_days(relay, 3) fails e and e.kind is :forbidden
    bo.sign_up(relay)
    ann.pass(relay, fox, bo.id)
    expect ann.progress(relay).details.turn_days is none and ann.deadline(relay) is none
    ann.set_turn_days(relay, 3)
    expect ann.deadline(relay) is none
  })
}

test "a deadline goes by the length at its hand-over, and the opening has none" {
  play(() => {
    Club { ann, bo, cy, relay, .. } = timed_club()
    for player in [copy bo, copy cy] { player.sign_up(relay) }
    expect ann.deadline(relay) is none
    since = checkpoint()
    ann.pass(relay, fox, bo.id)
    expect mail_counts(since) == [0, 1, 0, 0]
    expect last_mail(since, "Bo").contains("You have until 10:00 UTC on March 4, 2027.")
    for days in [some(2), none, some(5)] {
      ann.set_turn_days(relay, days.map(it => state.TurnDays.of(it) else panic("out of range")))
      expect ann.deadline(relay) == march(4, "10:00")
    }

    wait_until(4, "09:55")
    bo.pass(relay, dog, cy.id)
    expect ann.deadline(relay) == march(9, "09:55")
    wait_until(4, "09:59")
    later = checkpoint()
    wait_until(4, "10:05")
    expect mail_counts(later) == [0, 0, 0, 0]
    expect ann.progress(relay).turns.map(it => it.status) == [:passed, :passed, :writing]
  })
}

// ## Reminders and more time

// Bo is handed the opening at 10:00 on the 1st, and nobody else is waiting.
fn club_waiting_for_bo() -> Club {
  club = timed_club()
  club.bo.sign_up(club.relay)
  club.ann.pass(club.relay, fox, club.bo.id)
  wait(20s)
  club
}

test "the holder is reminded 24 hours before the deadline, and not again after a restart" {
  play(() => {
    _ = club_waiting_for_bo()
    since = checkpoint()
    wait_until(3, "09:59")
    expect mail_counts(since) == [0, 0, 0, 0]
    wait_until(3, "10:00")
    expect mail_counts(since) == [0, 1, 0, 0]
    expect last_mail(since, "Bo")
      .contains("the text is still with you. You have until 10:00 UTC on March 4, 2027.")

    wait_until(3, "20:00")
    kill()
    start([])
    wait_until(4, "09:59")
    expect mail_counts(since) == [0, 1, 0, 0]
  })
}

test "a reminder that the server slept through is sent if there's still time" {
  play(() => {
    _ = club_waiting_for_bo()
    kill()
    wait_until(4, "08:00")
    since = checkpoint()
    start([])
    expect mail_counts(since) == [0, 1, 0, 0] and last_mail(since, "Bo").contains("reminder")
  })
}

type Overtaken = not_at_all | by_deadline | by_extension | by_passing | by_ending

test "a reminder that waited for the mail relay is dropped if it's no longer true" {
  play(() => {
    Club { ann, bo, relay, .. } = club_waiting_for_bo()
    set_peer("smtp", :down)
    wait_until(3, "11:00")
    overtaken: Overtaken = each(:not_at_all, :by_deadline, :by_extension, :by_passing, :by_ending)
    match overtaken {
      :not_at_all => {}
      :by_deadline => wait_until(4, "10:05")
      :by_extension => ann.extend(relay, bo.id, 1)
      :by_passing => bo.pass(relay, dog, none)
      :by_ending => ann.end(relay, bo.id)
    }

    since = checkpoint()
    set_peer("smtp", :ok)
    wait(1h)
    expect since.outgoing_calls("MAIL Bo@example.com").count(it => it.contains("reminder"))
      == if overtaken is :not_at_all { 1 } else { 0 }
  })
}

test "only the host extends a deadline, which has its own reminder, and then runs out" {
  play(() => {
    Club { ann, bo, relay, .. } = club_waiting_for_bo()
    wait_until(3, "12:00")
    since = checkpoint()
    for asker in [copy bo, the_admin()] {
      expect asker.extend(relay, bo.id, 2) fails e and e.kind is :forbidden
    }

    ann.extend(relay, bo.id, 2)
    expect mail_counts(since) == [0, 1, 0, 0] and bo.deadline(relay) == march(6, "10:00")
    expect last_mail(since, "Bo")
      .contains("extended your turn. You have until 10:00 UTC on March 6")
    wait_until(5, "09:59")
    expect mail_counts(since) == [0, 1, 0, 0]
    wait_until(5, "10:00")
    expect mail_counts(since) == [0, 2, 0, 0]
    expect last_mail(since, "Bo").contains("still with you. You have until 10:00 UTC on March 6")

    wait_until(6, "10:00")
    expect mail_counts(since) == [1, 3, 0, 0]
    expect last_mail(since, "Ann").contains("Bo had until 10:00 UTC on March 6, 2027. Nobody can")
    expect route(ann, relay) == [("Ann", :passed, false), ("Bo", :dropped, true)]
    expect ann.extend(relay, bo.id, 2) fails e and e.message == "They've run out of time."
  })
}

test "an extension is 1 to 30 whole days, for an open turn that has a deadline" {
  play(() => {
    Club { ann, bo, cy, relay, .. } = club_waiting_for_bo()
    for (days, status) in [
      ("-1", 400), ("0", 400), ("1.5", 400), ("31", 400), ("30", 200), ("1", 200),
    ] {
      body = "\{\"relay_id\": \"{relay}\", \"player_id\": \"{bo.id}\", \"days\": {days}}"
      expect (days, ann.client.post("/_calls/deadlines/extend", body).status()) == (days, status)
    }

    expect ann.deadline(relay) == march(4, "10:00") + 24h * 31
    for id in [copy ann.id, copy cy.id] {
      expect ann.extend(relay, id, 1) fails e and e.message == "They don't hold the text."
    }

    ann.set_turn_days(relay, none)
    cy.sign_up(relay)
    bo.pass(relay, dog, cy.id)
    expect ann.extend(relay, cy.id, 1) fails e and e.message == "That turn has no deadline."
  })
}

// ## Running out of time

fn route(viewer: Member, relay: Str) -> List<(Text, TurnStatus, Bool)> {
  viewer.progress(relay).turns.map(it => (it.player.name, it.status, it.ran_out))
}

test "a silent player runs out of time, and what they received goes to the suggested player" {
  play(() => {
    Club { ann, bo, cy, di, relay } = timed_club()
    for player in [copy di, copy bo, copy cy] { player.sign_up(relay) }
    from_the_start = checkpoint()
    ann.pass(relay, fox, bo.id)
    bo.write(relay, dog)
    wait_until(4, "09:59")
    expect bo.progress(relay).my_part is :writing
    since = checkpoint()
    wait_until(4, "10:01")
    expect route(di, relay)
      == [("Ann", :passed, false), ("Bo", :dropped, true), ("Cy", :writing, false)]
    expect cy.desk(relay).received?.text == fox.text and cy.deadline(relay) == march(7, "10:00")
    expect di.progress(relay).my_part is :waiting

    expect mail_counts(since) == [1, 1, 1, 0]
    for name in ["Ann", "Bo"] {
      expect last_mail(since, name).contains("ran out of time")
        and last_mail(since, name)
          .contains("Bo had until 10:00 UTC on March 4, 2027. The text has been handed to Cy.")
    }

    expect last_mail(since, "Cy").contains("You have until 10:00 UTC on March 7, 2027.")
    expect bo.write(relay, fox) fails e and e.message == "You've run out of time."
    expect bo.client.send(Server.turns.pass_on(relay, Seen.of(dog), di.id)) fails e
      and e.message == "You've run out of time."
    expect bo.sign_up(relay) fails e and e.message.contains("already been given your turn")

    ann.end(relay, cy.id)
    for reader in [copy ann, copy bo, cy, the_admin()] {
      expect reader.client.send(Server.story.chapters(relay)).map(it => it.writing) == [fox]
      expect (reader.desk(relay).own == dog) == (reader.id == bo.id)
    }

    wait(1m)
    ended = checkpoint()
    wait_until(9, "10:00")
    expect mail_counts(ended) == [0, 0, 0, 0] and route(ann, relay)[2] == ("Cy", :dropped, false)
    expect ann.deadline(relay) is none
    for secret in ["miren", "fox stole", "Puka", "dog took"] {
      expect not from_the_start.outgoing_calls("MAIL").any(it => it.contains(secret))
    }
  })
}

test "a deadline's hand-over goes by the suggested order, and not by the queue's" {
  play(() => {
    Club { ann, bo, cy, relay, .. } = timed_club()
    ed = member("Ed", "Yun")
    learn(ed.client, cy.language_id)
    for player in [copy bo, cy, copy ed] { player.sign_up(relay) }
    ann.pass(relay, fox, bo.id)
    wait_until(4, "10:05")
    expect ed.desk(relay).received?.text == fox.text
  })
}

test "the text moves on while its host is disabled, and only the two players are mailed" {
  play(() => {
    Club { ann, bo, cy, relay, .. } = timed_club()
    ed = member("Ed", "Yun")
    learn(ed.client, cy.language_id)
    for player in [copy bo, cy, copy ed] { player.sign_up(relay) }
    ann.pass(relay, fox, bo.id)
    ann.set_disabled(true)
    wait_until(4, "09:59")
    since = checkpoint()
    wait_until(4, "10:01")
    expect route(ed, relay)[1..] == [("Bo", :dropped, true), ("Ed", :writing, false)]
    expect ed.deadline(relay) == march(7, "10:00")
    expect mail_counts(since) == [0, 1, 0, 0]
    expect since.outgoing_calls("MAIL Ed@example.com").size == 1
    expect last_mail(since, "Bo").contains("The text has been handed to Ed.")
    expect last_mail(since, "Ed").contains("You have until 10:00 UTC on March 7, 2027.")
  })
}

test "a deadline that came while the server was stopped costs the next player nothing" {
  play(() => {
    Club { ann, bo, cy, relay, .. } = timed_club()
    ed = member("Ed", "Yun")
    for player in [copy bo, cy, copy ed] { player.sign_up(relay) }
    ann.pass(relay, fox, bo.id)
    wait_until(2, "10:00")
    kill()
    wait_until(20, "12:00")
    since = checkpoint()
    start([])
    expect mail_counts(since) == [1, 1, 1, 0] and last_mail(since, "Bo").contains("ran out of time")
    expect route(ann, relay)[1..] == [("Bo", :dropped, true), ("Cy", :writing, false)]
    expect ann.deadline(relay) == march(23, "12:00") and ed.progress(relay).my_part is :waiting
  })
}

test "a turn runs out and is handed on once, even if the server crashes meanwhile" {
  play(() => {
    Club { ann, bo, cy, relay, .. } = timed_club()
    for player in [copy bo, cy, member("Ed", "Yun")] { player.sign_up(relay) }
    ann.pass(relay, fox, bo.id)
    wait_until(4, "09:59")
    wait(58s)
    simulate(() => wait(5s))
    wait(2m)
    expect route(ann, relay)[1..] == [("Bo", :dropped, true), ("Cy", :writing, false)]
  })
}

test "if a turn is passed on or extended just as it runs out, only one of those happens" {
  play(() => {
    Club { ann, bo, cy, di, relay } = club_waiting_for_bo()
    for player in [cy, copy di] { player.sign_up(relay) }
    bo.write(relay, dog)
    deadline = ann.progress(relay).turns[1].deadline else panic("it has one")
    wait_until(4, "09:59")
    wait(deadline - Moment.from_ms(checkpoint().at) + each(-50ms, -2ms, 0s, 2ms))
    attempts = [
      (copy bo, Server.turns.pass_on(relay, Seen.of(dog), di.id)),
      (copy ann, Server.deadlines.extend(relay, bo.id, 1)),
    ]
    accepted = simulate(only: [], () => race(attempts))
    wait(1m)
    expect route(ann, relay)[1..] == match (accepted[0], accepted[1]) {
      (true, _) => [("Bo", :passed, false), ("Di", :writing, false)]
      (false, true) => [("Bo", :writing, false)]
      (false, false) => [("Bo", :dropped, true), ("Cy", :writing, false)]
    }
  })
}

// ## Through the page

test "the host sets a length, which a player sees before signing up" with test_tabs {
  play(() => {
    Club { ann, bo, relay, .. } = new_club()
    expect bo.client.open_tab("/relays/{relay}").is_visible("There's no time limit on a turn.")
    is_new = each(true, false)
    tab = ann.client.open_tab(if is_new { "/" } else { "/relays/{relay}" })
    tab.click(if is_new { "Start a relay" } else { "Edit" })
    tab.type("Title", "The Owl")
    for days in ["1", "31", "3"] {
      tab.type("Days for each turn", days)
      tab.click(if is_new { "Start" } else { "Save" })
      expect tab.is_visible("Enter 2 to 30 whole days, or leave this blank.") == (days != "3")
    }

    visitor = bo.client.open_tab(tab.address())
    expect visitor.is_visible("Sign up")
      and visitor.is_visible("Each player gets 3 days, and then the text moves on without them.")
  })
}

test "the route, the desk and the home page give the deadline in the reader's time zone"
    with test_tabs {
  play(() => {
    Club { ann, bo, relay, .. } = timed_club()
    bo.sign_up(relay)
    ann.pass(relay, fox, bo.id)
    (zone, clock) = each(("UTC", "10:00 AM"), ("Asia/Tokyo", "7:00 PM"))
    due = "Due by Mar 4, 2027, {clock}."
    bo.client.open_tab("/", browser: "bo").close()  // This signs that browser in.
    tab = open_blank_tab("bo")
    tab.set_time_zone(zone)
    tab.visit("/")
    expect tab.has_text(css(".callout"), "It's your turn in The Fox. {due}")
    tab.click("Go to your desk")
    expect tab.has_text(css("#own"), due)
    tab.click("Route")
    expect tab.has_text(css("#turns .writing"), due)
  })
}

test "a late player's desk closes, and the route says why" with test_tabs {
  play(() => {
    Club { ann, bo, relay, .. } = timed_club()
    bo.sign_up(relay)
    ann.pass(relay, fox, bo.id)
    bo.write(relay, dog)
    wait_until(4, "09:59")
    tab = bo.client.open_tab("/relays/{relay}?tab=desk")
    expect becomes_true(
      2m,
      () => tab.is_visible("You ran out of time. Only you can see this draft."),
    )
    expect tab.has_text(css("#own"), dog.meaning) and tab.count(css("textarea")) == 0
    tab.click("Route")
    expect tab.has_text(css("#turns .dropped"), "Ran out of time")
    expect not tab.screen().contains("Due by")
  })
}

test "the host gives more time from the route, and nobody else is offered that" with test_tabs {
  play(() => {
    Club { ann, bo, relay, .. } = club_waiting_for_bo()
    expect not bo.client.open_tab("/relays/{relay}?tab=route").is_visible("Give more time")
    tab = ann.client.open_tab("/relays/{relay}")
    tab.click("Give more time")
    for days in ["31", "2"] {
      tab.type("Days to add", days)
      tab.click("Extend the deadline")
      expect tab.is_visible("Enter 1 to 30 whole days.") == (days == "31")
    }

    expect tab.has_text(css("#turns .writing"), "Due by Mar 6, 2027, 10:00 AM.")
  })
}
