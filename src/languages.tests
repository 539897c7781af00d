import test_tabs { css }
import server/scenarios { TestClient }
import ./account { joined, signed_in }
import ./main { play }

with scenarios

// Registers a player's own language, and returns its id.
pub fn invent(player: TestClient, name: Title, parent_id: Text? = none) -> Text {
  player.send(Server.languages.add(true, Details { name, parent_id }))
}

// Adds a natural language, and returns its id.
pub fn add_natural(player: TestClient, name: Title, parent_id: Text? = none) -> Text {
  player.send(Server.languages.add(false, Details { name, parent_id }))
}

pub fn set_parent(player: TestClient, id: Str, parent_id: Text?) {
  seen = player.send(Server.languages.entry(id)).details
  _ = player.send(Server.languages.update(id, Edit.of(seen, Details { ..seen, parent_id })))
}

test "a language is listed once, however its name is typed" {
  play(() => {
    _ = add_natural(joined("ann"), "Latin")
    expect invent(joined("bo"), each("Latin", " LATIN ", "La\u{200b}tin")) fails e
      and e.message == "Latin is already in the catalog."
  })
}

test "an entry lists a language's ancestors, whoever keeps them" {
  play(() => {
    (ann, bo) = (joined("ann"), joined("bo"))
    norman = add_natural(ann, "Norman", add_natural(ann, "Latin"))
    ancestors = ann.send(Server.languages.entry(invent(bo, "Oru", norman))).ancestors
    expect ancestors.map(it => it.name) == ["Norman", "Latin"]
  })
}

test "a language can't descend from itself, or from one that isn't there" {
  play(() => {
    ann = joined("ann")
    first = invent(ann, "Old Velish")
    third = invent(ann, "Velish", invent(ann, "Middle Velish", first))
    for parent_id in [copy first, third] {
      expect set_parent(ann, first, parent_id) fails e and e.message.contains("evolve from itself")
    }

    expect set_parent(ann, first, "nothing") fails e and e.message.contains("isn't in the catalog")
  })
}

test "a language is corrected by its keeper or by staff, and by nobody else" {
  play(() => {
    ann = joined("ann")
    (latin, french) = (add_natural(ann, "Latin"), add_natural(ann, "French"))
    expect set_parent(joined("bo"), french, latin) fails e and e.kind is :forbidden
    set_parent(signed_in(each("ann", "admin")), french, latin)
    corrected = ann.send(Server.languages.entry(french))
    expect corrected.details.parent_id == latin and corrected.keeper == "ann"
  })
}

// ## Through the page

test "the catalog shows each language under its parent, and can be searched" with test_tabs {
  play(() => {
    (ann, bo) = (joined("ann"), joined("bo"))
    tab = bo.open_tab("/languages")
    expect tab.is_visible("There are no languages yet.")
    _ = invent(ann, "Velish", add_natural(ann, "Norman", add_natural(ann, "Latin")))
    _ = invent(bo, " oru ")
    tab.reload()
    expect tab.texts(css("[role=treeitem]")) == ["Latin", "Norman", "Velish ann", "oru bo"]
    expect tab.texts(css("[role=treeitem][aria-level='3']")) == ["Velish ann"]

    tab.type("Search", "vel")
    tab.click(css("[role=treeitem]"))
    expect tab.texts(css(".descent li")) == ["Latin", "Norman", "Velish"]
    expect tab.is_visible("Invented by ann") and not tab.is_visible("Edit")
    tab.click("I know this language")
    expect tab.texts(css(".speakers li")) == ["ann", "bo"]
  })
}

test "a language is added along with a parent that wasn't listed" with test_tabs {
  play(() => {
    tab = joined("ann").open_tab("/languages")
    tab.click("Add a natural language")
    tab.type("Name", "Spanish")
    tab.type("Evolved from", "Latin")
    tab.click("Add to the catalog")
    expect tab.is_visible("Choose a language from the list, or add this one first.")
    tab.click("Add “Latin”")
    tab.click("Add to the catalog")
    expect tab.texts(css("[role=treeitem][aria-level='2']")) == ["Spanish"]
  })
}

test "a keeper is told why a parent won't do, and can clear it" with test_tabs {
  play(() => {
    ann = joined("ann")
    velish = invent(ann, "Velish", add_natural(ann, "Latin"))
    tab = ann.open_tab("/languages/{velish}")
    tab.click("Edit")
    expect tab.value("Evolved from") == "Latin"
    tab.type("Evolved from", "Velish")
    tab.click("Save")
    expect tab.screen().contains("can't evolve from itself")
    tab.type("Evolved from", "")
    tab.click("Save")
    expect tab.is_visible("It has no parent in the catalog.")
  })
}
