import test_tabs { css }
import server/scenarios { becomes_true }
import ./club { Club, fox, new_club }
import ./main { play }

with scenarios

test "the player who holds the text keeps a draft, which nobody else sees" {
  play(() => {
    Club { ann, bo, relay, .. } = new_club()
    ann.write(relay, Writing { text: "Sa miren" })
    expect ann.desk(relay) == Desk { received: none, own: Writing { text: "Sa miren" } }
    expect bo.desk(relay) == Desk { received: none, own: Writing {} }
  })
}

test "a player can't write before their turn" {
  play(() => {
    Club { bo, relay, .. } = new_club()
    bo.sign_up(relay)
    expect bo.write(relay, Writing { text: "Puka" }) fails e and e.message == "It isn't your turn."
  })
}

test "a draft from another device isn't overwritten" {
  play(() => {
    Club { ann, relay, .. } = new_club()
    ann.write(relay, Writing { text: "From the laptop" })
    from_phone =
      Server.passages.save(relay, Edit.of(Writing {}, Writing { text: "From the phone" }))
    expect ann.client.send(from_phone) fails _
    expect ann.desk(relay).own.text == "From the laptop"
  })
}

// ## Through the page

test "a player reads what they received with its glosses, and never its meaning" with test_tabs {
  play(() => {
    Club { ann, bo, relay, .. } = new_club()
    bo.sign_up(relay)
    ann.pass(relay, Writing { ..fox, text: "Sa miren tolu-ek sa ketha dun." }, bo.id)
    tab = bo.client.open_tab("/relays/{relay}")
    expect tab.is_visible("From Ann, in Velish") and tab.is_visible("The verb follows its subject.")
    expect tab.texts(css("#received .gloss")) == ["the", "fox", "steal-past", "the", "moon", "?"]
    expect not tab.received_text().contains("stole")

    tab.type("Find a word", "moon")
    expect becomes_true(2s, () => tab.texts(css("#received td")) == ["ketha", "moon"])
    tab.click("Glosses")
    expect tab.is_visible("Sa miren tolu-ek sa ketha dun.")
  })
}

test "the author's preview, the desk and the story all read affixes, punctuation and phrases alike"
    with test_tabs {
  play(() => {
    Club { ann, bo, relay, .. } = new_club()
    bo.sign_up(relay)
    writing = Writing {
      ..fox,
      text: "„Toki pona“—ka-tolu, miren-an-ketha & ‘vorl’.",
      word_list: "toki pona = good speech\nka = and\nka- = not\ntolu = steal\nmiren = fox\n-an = GEN\nketha = moon\n& = with",
    }

    ann.write(relay, writing)
    expect ann.client.open_tab("/relays/{relay}").texts(css("#missing strong")) == ["vorl"]
    ann.pass(relay, writing, bo.id)
    tab = bo.client.open_tab("/relays/{relay}")
    if each(false, true) {
      ann.end(relay, bo.id)
      tab.reload()
      tab.click("Glosses")
    }

    expect tab.texts(css(".glossed .foreign"))
      == ["„Toki pona“—", "ka-tolu,", "miren-an-ketha", "&", "‘vorl’."]
    expect tab.texts(css(".gloss")) == ["good speech", "not-steal", "fox-GEN-moon", "with", "?"]
  })
}

test "a huge meaning is cut short in each gloss, and is whole in the word list" with test_tabs {
  set_time_limit(2m)
  play(() => {
    Club { ann, bo, relay, .. } = new_club()
    bo.sign_up(relay)
    (huge, longest) = ("x".repeat(15_000), "y".repeat(200))
    text = ShortText.of("{"a ".repeat(2_400)}b") else panic("too long")
    word_list = WordList.of("b = {longest}\na = {huge}") else panic("too long")
    ann.pass(relay, Writing { ..fox, text, word_list }, bo.id)
    tab = bo.client.open_tab("/relays/{relay}")
    expect tab.texts(css("#received .gloss"))
      == List.filled(2_400, "{"x".repeat(200)}…") + [longest]
    expect tab.texts(css("#received td")) == ["b", longest, "a", huge]
    meaning = css("#received td", text: huge)
    expect not tab.overflows_horizontally(meaning) and tab.bounding_box(meaning).height > 1_000
  })
}

test "on a phone, long words are whole in the word list, on the desk and in the story"
    with test_tabs {
  play(() => {
    Club { ann, bo, relay, .. } = new_club()
    bo.sign_up(relay)
    (first, second) = ("tusaatsiarunnanngittunga", "tusaatsiarunnanngittutit")
    list = "{first} = I can't hear well\n{second} = you can't hear well"
    ann.pass(relay, Writing { ..fox, word_list: WordList.of(list) else panic("too long") }, bo.id)
    tab = bo.client.open_tab("/relays/{relay}")
    tab.resize(390, 800)
    if each(false, true) {
      ann.end(relay, bo.id)
      tab.reload()
      tab.click("Word list and notes for Velish")
    }

    expect tab.texts(css(".words td:first-child")) == [first, second]
    expect not tab.overflows_horizontally(css(".words td"))
    expect not tab.overflows_horizontally(css(".words"))
    expect not tab.overflows_horizontally(css("html"))
  })
}

test "a desk names the author of its passage, and not someone who dropped out" with test_tabs {
  play(() => {
    Club { ann, bo, cy, di, relay } = new_club()
    for player in [copy bo, copy cy, copy di] { player.sign_up(relay) }
    ann.pass(relay, fox, bo.id)
    bo.drop(relay, bo.id)
    ann.hand_on(relay, ann.id, cy.id)
    cy.pass(relay, fox, di.id)
    expect di.client.open_tab("/relays/{relay}").is_visible("From Cy, in Kethri")
  })
}

test "a writer is helped to finish their word list, and their draft is kept" with test_tabs {
  play(() => {
    Club { ann, relay, .. } = new_club()
    tab = ann.client.open_tab("/relays/{relay}")
    tab.type("In Velish", "Sa miren, sa ketha.")
    tab.type("Your word list", "sa = the")
    expect tab.texts(css("#missing strong")) == ["miren, ketha"]
    tab.click("Add them")
    expect not tab.is_visible("Add them")

    // What hasn't been saved lasts through a look at the other tab, and a reload.
    tab.click("Route")
    tab.click("Your desk")
    tab.reload()
    tab.click("Save draft")
    expect ann.desk(relay).own
      == Writing { text: "Sa miren, sa ketha.", word_list: "sa = the\nmiren = \nketha = " }
  })
}

test "a word list that has no room for the missing words is left as it was" with test_tabs {
  play(() => {
    Club { ann, relay, .. } = new_club()
    word_list = WordList.of("sa = {"x".repeat(19_990)}") else panic("too long")
    ann.write(relay, Writing { text: "Sa miren.", word_list })
    tab = ann.client.open_tab("/relays/{relay}")
    expect tab.texts(css("#missing strong")) == ["miren"]
    tab.click("Add them")
    expect tab.is_visible("The word list has no room for them.")
    expect tab.value("Your word list") == word_list
  })
}
