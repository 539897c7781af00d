import test_tabs { css }
import server/scenarios { becomes_true }
import ./catalog_helpers { invent, learn, set_parent }
import ./club { Club, fox, member, names, new_club }
import ./main { play }
import ./matching { Reach, catalog_readings, large_club }

with scenarios

test "a player who knows a relative waits for another language, and is told why" {
  play(() => {
    Club { ann, bo, di, relay, .. } = new_club()
    di.sign_up(relay)
    bo.sign_up(relay)
    lineup = ann.lineup(relay)
    expect lineup.suggested_id == bo.id and names(lineup.planned) == ["Bo", "Di"]
    expect lineup.planned[1].conflict == Conflict { known: "Spanish", ancestor: "Latin" }
  })
}

test "the suggestion looks ahead, so that nobody is stranded" {
  play(() => {
    Club { ann, bo, cy, di, relay } = new_club()

    // Nobody can follow Bo, so the first in line has to go last.
    learn(cy.client, bo.language_id)
    learn(di.client, bo.language_id)
    for player in [bo, copy cy, di] { player.sign_up(relay) }
    lineup = ann.lineup(relay)
    expect lineup.suggested_id == cy.id and names(lineup.planned) == ["Cy", "Di", "Bo"]
  })
}

test "nobody is suggested if nobody is waiting, or all who are know a relative" {
  play(() => {
    Club { ann, di, relay, .. } = new_club()
    expect ann.lineup(relay).suggested_id is none

    // Ed has never studied Velish, but has invented a daughter of it.
    di.sign_up(relay)
    member("Ed", "New Velish", ann.language_id).sign_up(relay)
    lineup = ann.lineup(relay)
    expect lineup.suggested_id is none and lineup.planned.is_empty()
    expect names(lineup.left_out) == ["Di", "Ed"]
  })
}

test "the suggestion follows a correction to the catalog" {
  play(() => {
    Club { ann, di, relay, .. } = new_club()
    di.sign_up(relay)
    set_parent(ann.client, ann.language_id, none)
    expect ann.lineup(relay).suggested_id == di.id
  })
}

test "placing a player costs a few readings of the catalog, whatever its shape" (
  reach: Reach,
  seed: u32,
) {
  db = large_club(reach, seed)
  bo = Prospect { id: "bo", language_id: "a399", clash: none, is_away: false }
  expect catalog_readings(db, () => { _ = plan(db, [bo]) }) <= 5
}

// ## Through the page

test "a player signs up, sees where they stand, and leaves" with test_tabs {
  play(() => {
    Club { bo, di, relay, .. } = new_club()
    tab = di.client.open_tab("/relays/{relay}")
    expect tab.is_visible("No eligible player remains. Nobody is waiting.")
    tab.click("Sign up")
    expect tab.is_visible(
      "No eligible player remains. Everyone who is waiting knows Velish or a relative of it."
    )
    expect tab.texts(css("#left-out small"))
      == ["Can't go next: knows Spanish, which shares the ancestor Latin with Velish"]

    bo.sign_up(relay)
    expect becomes_true(
      15s,
      () => tab.is_visible("We suggest Bo, who knows nothing related to Velish."),
    )
    expect tab.texts(css("#planned .who")) == ["Bo in Oru", "Di (you) in Tal"]
    expect not tab.is_visible("Remove Bo") and not tab.is_visible("Edit")
    tab.click("Leave the queue")
    expect tab.texts(css("#planned .who")) == ["Bo in Oru"]
  })
}

test "a waiting player changes their language, and keeps their place in the order" with test_tabs {
  play(() => {
    Club { bo, cy, relay, .. } = new_club()
    for player in [copy cy, bo] { player.sign_up(relay) }
    _ = invent(cy.client, "High Kethri")
    tab = cy.client.open_tab("/relays/{relay}")
    expect tab.texts(css("#planned .who")) == ["Cy (you) in Kethri", "Bo in Oru"]
    tab.type("Translate into", "High Kethri")
    tab.click("Change language")
    expect tab.texts(css("#planned .who")) == ["Cy (you) in High Kethri", "Bo in Oru"]
  })
}

test "the host takes the text back, and the places in the plan move up" with test_tabs {
  play(() => {
    Club { ann, bo, cy, di, relay } = new_club()
    for player in [copy bo, cy, di] { player.sign_up(relay) }
    ann.pass(relay, fox, bo.id)
    tab = ann.client.open_tab("/relays/{relay}")
    expect tab.texts(css("#turns .who")) == ["Ann (you) in Velish", "Bo in Oru"]
    expect tab.texts(css("#planned .stop")) == ["3", "4"]
    expect tab.is_visible("We suggest Cy, who knows nothing related to Oru.")
    expect tab.texts(css("#planned small")) == ["Could go next", "Could go next"]

    tab.click("Take it back")
    tab.click(css("dialog button", text: "Take it back"))
    expect tab.texts(css("#turns .dropped .who")) == ["Bo in Oru"]
    expect tab.texts(css("#planned .stop")) == ["2", "3"]

    tab.click("Remove Cy")
    tab.click(css("dialog button", text: "Remove"))
    expect tab.texts(css("#left-out .who")) == ["Di in Tal"] and tab.count(css("#planned")) == 0
  })
}
