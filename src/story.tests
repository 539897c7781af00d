import test_tabs { css }
import server/scenarios { anonymous, becomes_true }
import ./account { joined }
import ./club { Club, dog, fox, new_club }
import ./main { play }

with scenarios

const wolf = Writing {
  text: "Vrok zhel.",
  word_list: "vrok = wolf\nzhel = howl",
  meaning: "A hungry wolf stole a pale moon.",
}

test "nobody reads the story until the end, and then everyone reads what was passed on" {
  play(() => {
    Club { ann, bo, cy, di, relay } = new_club()
    for player in [copy bo, copy cy, copy di] { player.sign_up(relay) }
    ann.pass(relay, fox, bo.id)
    bo.write(relay, wolf)
    bo.drop(relay, bo.id)
    ann.hand_on(relay, ann.id, cy.id)
    cy.pass(relay, dog, di.id)
    di.write(relay, wolf)
    reader = each(copy ann.client, copy bo.client, copy di.client, joined("Onlooker"))
    expect reader.send(Server.story.chapters(relay)).is_empty()

    ann.end(relay, di.id)
    expect reader.send(Server.story.chapters(relay))
        .map(it => (it.number, it.player.name, it.writing))
      == [(1, "Ann", fox), (2, "Cy", dog)]
    expect anonymous().send(Server.story.chapters(relay)) fails e and e.kind is :signed_out
  })
}

// ## Through the page

test "the host ends the relay, and a player's page shows how the story changed" with test_tabs {
  play(() => {
    Club { ann, bo, cy, di, relay } = new_club()
    for player in [copy bo, copy cy, copy di] { player.sign_up(relay) }
    ann.pass(relay, fox, bo.id)
    bo.pass(relay, dog, cy.id)
    cy.pass(relay, wolf, di.id)
    (host, tab) = (ann.client.open_tab("/relays/{relay}"), bo.client.open_tab("/relays/{relay}"))
    expect not tab.is_visible("End the relay") and not tab.received_text().contains("Vrok")
    host.click("End the relay")
    expect host.screen().contains("Di is still writing")
    host.click("End it and show the story")
    expect becomes_true(15s, () => tab.is_visible("It began as"))
    expect tab.texts(css("#comparison blockquote")) == [fox.meaning, wolf.meaning]

    // The opening's words are fox, stole and moon.
    expect tab.texts(css("#drift .number")) == ["100%", "33%", "66%"]
    expect tab.attribute(css("#drift li:last-child .bar"), "style")?.contains("66%") == true
    expect tab.texts(css("#survivors strong")) == ["moon"]
    expect tab.texts(css("article h3")) == ["1. Velish by Ann", "2. Oru by Bo", "3. Kethri by Cy"]
    expect tab.texts(css("article:nth-of-type(2) del")) == ["fox stole"]
    expect tab.texts(css("article:nth-of-type(2) ins")) == ["dog took"]
    expect tab.texts(css("article:nth-of-type(3) del")).join(" ").contains("dog")

    tab.type("It became", "1")
    expect tab.texts(css("#comparison blockquote")) == [fox.meaning, dog.meaning]
    tab.click("Mark changes")
    expect tab.texts(css("article .meaning")) == [fox.meaning, dog.meaning, wolf.meaning]
    tab.click("Word list and notes for Kethri")
    expect tab.texts(css("article td")) == ["vrok", "wolf", "zhel", "howl"]
  })
}

test "the drift chart says so if no word of the opening was kept" with test_tabs {
  play(() => {
    Club { ann, bo, relay, .. } = new_club()
    bo.sign_up(relay)
    ann.pass(relay, fox, bo.id)
    bo.pass(relay, Writing { ..dog, meaning: "A dog took a lamp." }, none)
    ann.end(relay, none)
    tab = bo.client.open_tab("/relays/{relay}")
    expect tab.texts(css("#drift .number")) == ["100%", "0%"]
    expect tab.texts(css("#survivors")) == ["Not one word made it all the way."]
  })
}

test "the host is told how many won't get a turn, and the route then names them" with test_tabs {
  play(() => {
    Club { ann, bo, cy, relay, .. } = new_club()
    ann.pass(relay, fox, none)
    bo.sign_up(relay)
    cy.sign_up(relay)
    tab = ann.client.open_tab("/relays/{relay}")
    tab.click("End the relay")
    expect tab.screen().contains("This can't be undone. 2 players won't get a turn.")
    tab.click("End it and show the story")
    tab.click("Route")
    expect tab.is_visible("It ended before it reached Bo, Cy.")
  })
}

test "a relay that ends with one passage, or none, says so plainly" with test_tabs {
  play(() => {
    Club { ann, relay, .. } = new_club()
    has_opening = each(true, false)
    if has_opening { ann.pass(relay, fox, none) }
    ann.end(relay, if has_opening { none } else { ann.id })
    tab = ann.client.open_tab("/relays/{relay}")
    expect tab.is_visible(fox.meaning) == has_opening and not tab.is_visible("How far it drifted")
    expect tab.screen().contains("so there's no story") != has_opening
  })
}
