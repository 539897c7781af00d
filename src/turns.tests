import calls { Edit, ExportCall }
import test_tabs { BrowserTab, css }
import server/scenarios { kill, start, becomes_true, wait }
import ./access { Clue }
import ./catalog_helpers { learn }
import ./club { Club, Member, dog, fox, new_club, race, the_admin }
import ./main { play }
import ./passages { Desk }
import ./people { invited }
import ./queue
import ./relays { RelayDetails }
import ./story
import ./languages

with scenarios

test "the next player gets the passage and its word list, and the author can't change it" {
  play(() => {
    Club { ann, bo, relay, .. } = new_club()
    bo.sign_up(relay)
    ann.pass(relay, fox, bo.id)
    expect bo.desk(relay).received
      == Clue { text: fox.text, word_list: fox.word_list, notes: fox.notes }
    expect bo.progress(relay).my_part is :writing and bo.progress(relay).waiting.is_empty()
    expect ann.write(relay, dog) fails e and e.message.contains("so it's locked")
    expect ann.desk(relay).own == fox
  })
}

test "a player who knows a relative can't be handed it, and the passage stays a draft" {
  play(() => {
    Club { ann, di, relay, .. } = new_club()
    di.sign_up(relay)
    expect ann.pass(relay, fox, di.id) fails e
      and e.message == "Di knows Spanish, and so can't be handed Velish."
    expect ann.progress(relay).my_part is :writing and di.desk(relay).received is none

    ann.pass(relay, fox, none)
    expect ann.hand_on(relay, ann.id, di.id) fails e and e.message.contains("Di knows Spanish")
  })
}

test "a suggestion that has gone out of date is refused" {
  play(() => {
    Club { ann, bo, cy, relay, .. } = new_club()
    bo.sign_up(relay)
    cy.sign_up(relay)
    learn(bo.client, ann.language_id)
    cy.leave(relay)
    expect ann.pass(relay, fox, bo.id) fails e and e.message.contains("Bo knows Velish")
    expect ann.pass(relay, fox, cy.id) fails e and e.message.contains("isn't waiting")
  })
}

test "an unfinished passage isn't passed on, and nor is one that its author hasn't seen" {
  play(() => {
    Club { ann, relay, .. } = new_club()
    for (unfinished, words) in [
      (Writing { ..fox, text: " " }, "Write your passage"),
      (Writing { ..fox, meaning: "" }, "Say what your passage means"),
      (Writing { ..fox, word_list: "" }, "Add a word list"),
      (Writing { ..fox, word_list: "sa = the\nmiren =" }, "Line 2"),
    ] {
      expect ann.pass(relay, unfinished, none) fails e and e.message.starts_with(words)
    }

    ann.write(relay, dog)
    expect ann.client.send(Server.turns.pass_on(relay, Seen.of(fox), none)) fails e
      and e.code == "changed_elsewhere"
  })
}

test "a passage waits only while nobody can take it, and then its author or the host hands it on" {
  play(() => {
    Club { ann, bo, cy, di, relay } = new_club()
    bo.sign_up(relay)
    expect ann.pass(relay, fox, none) fails e and e.message.contains("Someone can take")
    ann.pass(relay, fox, bo.id)
    cy.sign_up(relay)
    expect ann.hand_on(relay, bo.id, cy.id) fails e and e.message.contains("hasn't passed")
    cy.leave(relay)
    bo.pass(relay, dog, none)

    cy.sign_up(relay)
    di.sign_up(relay)
    expect cy.hand_on(relay, bo.id, cy.id) fails e and e.kind is :forbidden
    expect ann.hand_on(relay, ann.id, cy.id) fails e and e.message.contains("already been handed")
    (if each(true, false) { copy ann } else { copy bo }).hand_on(relay, bo.id, cy.id)
    expect cy.desk(relay).received?.text == dog.text
    expect ann.hand_on(relay, bo.id, di.id) fails e and e.message.contains("already been handed")
  })
}

test "after a turn is dropped, the same passage goes to someone else" {
  play(() => {
    Club { ann, bo, cy, relay, .. } = new_club()
    bo.sign_up(relay)
    cy.sign_up(relay)
    ann.pass(relay, fox, bo.id)
    bo.write(relay, dog)
    expect cy.drop(relay, bo.id) fails e and e.kind is :forbidden
    (if each(true, false) { copy ann } else { copy bo }).drop(relay, bo.id)

    expect bo.pass(relay, dog, cy.id) fails e and e.message.contains("given up or taken back")
    expect bo.sign_up(relay) fails e and e.message.contains("already been given your turn")
    expect ann.hand_on(relay, bo.id, cy.id) fails e and e.message.contains("hasn't passed")
    ann.hand_on(relay, ann.id, cy.id)
    expect cy.desk(relay).received?.text == fox.text and bo.desk(relay).own == dog
    expect ann.progress(relay).turns.map(it => (it.player.name, it.number, it.status))
      == [("Ann", 1, :passed), ("Bo", 2, :dropped), ("Cy", 2, :writing)]
  })
}

test "a player who is disabled keeps their turn until it's taken back" {
  play(() => {
    Club { ann, bo, relay, .. } = new_club()
    bo.sign_up(relay)
    ann.pass(relay, fox, bo.id)
    bo.set_disabled(true)
    expect ann.progress(relay).turns[1].status is :writing
    ann.drop(relay, bo.id)
    expect ann.progress(relay).turns[1].status is :dropped
  })
}

test "neither the opening nor a passage that was passed on can be dropped" {
  play(() => {
    Club { ann, bo, relay, .. } = new_club()
    expect ann.drop(relay, ann.id) fails e and e.message.contains("End the relay instead")
    bo.sign_up(relay)
    ann.pass(relay, fox, bo.id)
    bo.pass(relay, dog, none)
    expect ann.drop(relay, bo.id) fails e and e.message.contains("so it stays")
  })
}

test "only the host ends a relay, knowing whose turn it cuts short, and then nothing moves" {
  play(() => {
    Club { ann, bo, cy, di, relay } = new_club()
    bo.sign_up(relay)
    cy.sign_up(relay)
    ann.pass(relay, fox, bo.id)
    expect bo.end(relay, bo.id) fails e and e.kind is :forbidden
    expect ann.end(relay, none) fails e and e.message.contains("The text has moved on")
    ann.end(relay, bo.id)

    ended = "This relay has ended."
    expect bo.write(relay, dog) fails e and e.message == ended
    expect ann.hand_on(relay, ann.id, cy.id) fails e and e.message == ended
    expect di.sign_up(relay) fails e and e.message == ended
    expect ann.end(relay, none) fails e and e.message == ended
    expect bo.progress(relay).my_part is :dropped
    expect bo.client.send(Server.relays.running()).is_empty()
    expect bo.client.send(Server.relays.ended(none)).relays.map(it => it.id) == [relay]
  })
}

test "staff can end a relay while its host is disabled, and can do nothing else in it" {
  play(() => {
    Club { ann, bo, cy, di, relay } = new_club()
    admin = the_admin()
    bo.sign_up(relay)
    di.sign_up(relay)
    ann.pass(relay, fox, bo.id)
    bo.write(relay, dog)
    expect admin.end(relay, bo.id) fails e and e.kind is :forbidden

    ann.set_disabled(true)
    expect cy.end(relay, bo.id) fails e and e.kind is :forbidden
    expect admin.desk(relay) == Desk { received: none, own: Writing {} }
    expect admin.client.send(Server.story.chapters(relay)).is_empty()
    expect admin.drop(relay, bo.id) fails e and e.kind is :forbidden
    expect admin.hand_on(relay, ann.id, di.id) fails e and e.kind is :forbidden
    expect admin.remove(relay, di.id) fails e and e.kind is :forbidden
    retitled = Edit.of(RelayDetails { title: "The Fox" }, RelayDetails { title: "Owl" })
    expect admin.client.send(Server.relays.update(relay, retitled)) fails e and e.kind is :forbidden

    admin.end(relay, bo.id)
    for reader in [admin, copy bo, cy] {
      expect reader.client.send(Server.story.chapters(relay)).map(it => it.writing) == [fox]
      expect reader.desk(relay).own == if reader.id == bo.id { dog } else { Writing {} }
    }
  })
}

// ## At the same moment

test "if the host and the author hand a passage on at once, one player gets it" {
  play(() => {
    Club { ann, bo, cy, di, relay } = new_club()
    bo.sign_up(relay)
    ann.pass(relay, fox, bo.id)
    bo.pass(relay, dog, none)
    cy.sign_up(relay)
    di.sign_up(relay)
    accepted = simulate(only: [], () => race([
      (ann, Server.turns.hand_on(relay, bo.id, cy.id)),
      (bo, Server.turns.hand_on(relay, bo.id, di.id)),
    ]))

    expect accepted.count(it => it) == 1
    expect [cy, di].map(player => player.desk(relay).received is not none) == accepted
  })
}

test "if a turn is taken back as it's passed on, just one of those happens" {
  play(() => {
    Club { ann, bo, cy, relay, .. } = new_club()
    bo.sign_up(relay)
    cy.sign_up(relay)
    ann.pass(relay, fox, bo.id)
    bo.write(relay, dog)
    cut_short =
      each(Server.turns.drop(relay, bo.id), Server.turns.end_relay(relay, Seen.of(some(bo.id))))
    accepted = simulate(only: [], () => race([
      (bo, Server.turns.pass_on(relay, Seen.of(dog), cy.id)),
      (ann, cut_short),
    ]))
    expect accepted.count(it => it) == 1
    expect (cy.desk(relay).received is not none) == accepted[0]
    expect bo.progress(relay).my_part == if accepted[0] { :passed } else { :dropped }
  })
}

test "a player who signs up as they're disabled isn't left waiting" {
  play(() => {
    Club { ann, bo, relay, .. } = new_club()
    admin = the_admin()
    attempts: List<(Member, ExportCall<()>)> = [
      (copy bo, Server.queue.sign_up(relay, bo.language_id)),
      (admin, Server.people.set_disabled(bo.id, true)),
    ]
    ordered = if each(true, false) { attempts } else { attempts.reversed() }
    _ = simulate(only: [], () => race(ordered))
    expect ann.progress(relay).waiting.is_empty()
  })
}

test "a passage is locked and handed over together, even if the server crashes" {
  play(() => {
    Club { ann, bo, relay, .. } = new_club()
    bo.sign_up(relay)
    ann.write(relay, fox)
    (same_call, passing) = (
      ann.client.with_header("idempotency-key", "k1"),
      Server.turns.pass_on(relay, Seen.of(fox), bo.id),
    )
    _ = simulate(() => same_call.post_call(passing))
    expect (ann.progress(relay).my_part is :passed) == (bo.progress(relay).my_part is :writing)

    same_call.send(passing)
    kill()
    start([])
    expect bo.desk(relay).received?.text == fox.text and bo.progress(relay).turns.size == 2
  })
}

// ## Through the page

fn type_opening(tab: BrowserTab, writing: Writing) {
  tab.type("The story, in plain words", writing.meaning)
  tab.type("In Velish", writing.text)
  tab.type("Your word list", writing.word_list)
}

test "an author passes it to the suggested player, or picks another" with test_tabs {
  play(() => {
    Club { ann, bo, cy, di, relay } = new_club()
    for player in [di, copy bo, copy cy] { player.sign_up(relay) }
    tab = ann.client.open_tab("/relays/{relay}")
    tab.click("Pass it on…")
    expect tab.screen().contains("isn't ready. Say what your passage means")

    type_opening(tab, fox)
    tab.click("Pass it on…")
    expect tab.is_checked("Bo") and tab.is_disabled("Di")
    next = if each(true, false) {
      bo
    } else {
      tab.click("Cy")
      cy
    }

    tab.click(css("dialog button.primary", showing: "Pass it to"))
    expect next.desk(relay).received?.text == fox.text

    tab.click("Your desk")
    expect tab.is_visible("Locked") and tab.count(css("textarea")) == 0
  })
}

test "a passage that nobody can take is locked, and handed on when someone signs up"
    with test_tabs {
  play(() => {
    Club { ann, bo, di, relay, .. } = new_club()
    di.sign_up(relay)
    tab = ann.client.open_tab("/relays/{relay}")
    type_opening(tab, fox)
    tab.click("Pass it on…")
    expect tab.has_text(css("dialog[open]"), "No eligible player remains.")
    tab.click("Lock my passage")

    bo.sign_up(relay)
    expect becomes_true(15s, () => tab.is_visible("Hand it to Bo"))
    expect not bo.client.open_tab("/relays/{relay}").is_visible("Hand it to Bo")
    tab.click("Hand it to Bo")
    expect bo.progress(relay).my_part is :writing
      and not tab.is_visible("Nobody holds Ann's passage.")
  })
}

test "a player who turns out to know a relative is warned, and gives up the turn" with test_tabs {
  play(() => {
    Club { ann, bo, relay, .. } = new_club()
    bo.sign_up(relay)
    ann.pass(relay, fox, bo.id)
    tab = bo.client.open_tab("/relays/{relay}")
    expect not tab.screen().contains("it has turned out")
    learn(bo.client, ann.client.send(Server.languages.entry(ann.language_id)).ancestors[0].id)
    expect becomes_true(15s, () => tab.screen().contains("Bo knows Latin, an ancestor of Velish."))
    tab.click("Give up my turn")
    tab.click("Give it up")
    expect bo.progress(relay).my_part is :dropped and not tab.screen().contains("it has turned out")
  })
}

test "staff are offered the end of a relay just while its host is disabled" with test_tabs {
  play(() => {
    Club { ann, bo, cy, relay, .. } = new_club()
    bo.sign_up(relay)
    ann.pass(relay, fox, bo.id)
    tab = invited("flo", :staff).0.open_tab("/relays/{relay}")
    expect not tab.is_visible("End the relay")
    for is_disabled in [true, false, true] {
      ann.set_disabled(is_disabled)
      expect becomes_true(15s, () => tab.is_visible("End the relay") == is_disabled)
    }

    expect not tab.is_visible("Edit") and not tab.is_visible("Take it back")
    expect not cy.client.open_tab("/relays/{relay}").is_visible("End the relay")
    tab.click("End the relay")
    tab.click("End it and show the story")
    expect tab.screen().contains(fox.meaning) and not tab.is_visible("End the relay")
  })
}

test "a passage is passed on once, whatever the network does" with test_tabs {
  play(() => {
    Club { ann, bo, cy, relay, .. } = new_club()
    bo.sign_up(relay)
    cy.sign_up(relay)
    tab = ann.client.open_tab("/relays/{relay}")
    type_opening(tab, fox)
    tab.click("Pass it on…")
    tab.set_network(each(:lost_request(1), :lost_reply(1), :repeat(5s)))
    tab.click("Pass it to Bo")
    wait(45s)
    expect tab.texts(css("#turns .who")) == ["Ann (you) in Velish", "Bo in Oru"]
    expect cy.progress(relay).my_part is :waiting and not tab.screen().contains("so it's locked")
  })
}
