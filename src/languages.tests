import test_tabs { BrowserTab, css }
import server/scenarios { TestClient }
import ./account { joined, signed_in }
import ./catalog_helpers { add_natural, invent, learn, remove_as, set_parent }
import ./club { Club, Member, fox, member, new_club }
import ./main { play }
import ./knowledge

with scenarios

test "a language is listed once, however its name is typed" {
  play(() => {
    _ = add_natural(joined("ann"), "Latin")
    expect invent(joined("bo"), each("Latin", " LATIN ", "La\u{200b}tin")) fails e
      and e.message == "Latin is already in the catalog."
  })
}

test "a name isn't listed again with another space or apostrophe" {
  play(() => {
    (listed, typed): (Title, Title) =
      each(("Old English", "Old  English"), ("Old English", "Old\u{a0}English"), ("Na'vi", "Na’vi"))
    _ = add_natural(joined("ann"), listed)
    expect add_natural(joined("bo"), typed) fails e
      and e.message == "{listed} is already in the catalog."
  })
}

fn rename(player: TestClient, id: Str, name: Title) {
  seen = player.send(Server.languages.entry(id)).details
  _ = player.send(Server.languages.update(id, Edit.of(seen, Details { ..seen, name })))
}

const lookalikes: List<(Title, Title)> = [
  ("Na'vi", "Na\u{b4}vi"), ("Na'vi", "Na`vi"), ("Na'vi", "Na\u{2032}vi"), ("Na'vi", "Na\u{a78c}vi"),
  ("Na'vi", "Na\u{ff07}vi"), ("Proto-Oru", "Proto\u{2013}Oru"), ("Proto-Oru", "Proto\u{ff0d}Oru"),
  ("Proto-Oru", "Proto - Oru"), ("Proto-Oru", "Proto Oru"), ("Toki Pona", "TokiPona"),
]

test "no language is added or renamed as another with other spaces, dashes or apostrophes" {
  play(() => {
    (ann, bo) = (joined("ann"), joined("bo"))
    _ = (add_natural(ann, "Na'vi"), add_natural(ann, "Proto-Oru"))
    (toki_pona, kethri) = (add_natural(ann, "Toki Pona"), invent(bo, "Kethri"))
    for (listed, typed) in lookalikes {
      refusal = "{listed} is already in the catalog."
      expect add_natural(bo, typed) fails e and e.message == refusal
      expect rename(bo, kethri, typed) fails e and e.message == refusal
    }

    _ = add_natural(bo, "Navi")
    rename(ann, toki_pona, "Toki-Pona")
    expect bo.send(Server.languages.catalog()).map(it => it.name)
      == ["Kethri", "Na'vi", "Navi", "Proto-Oru", "Toki-Pona"]
  })
}

test "the catalog is in order word by word, and a name may be just a dash" {
  play(() => {
    ann = joined("ann")
    _ = (add_natural(ann, "Oldan"), add_natural(ann, "Old Norse"), add_natural(ann, "-"))
    expect ann.send(Server.languages.catalog()).map(it => it.name) == ["-", "Old Norse", "Oldan"]
    expect add_natural(ann, "—") fails e and e.message == "- is already in the catalog."
  })
}

test "a name can't be invisible" {
  play(() => {
    expect invent(joined("ann"), "\u{ad}") fails e and e.message == "Enter a name that can be seen."
  })
}

test "an entry lists a language's ancestors, whoever keeps them" {
  play(() => {
    (ann, bo) = (joined("ann"), joined("bo"))
    norman = add_natural(ann, "Norman", add_natural(ann, "Latin"))
    ancestors = ann.send(Server.languages.entry(invent(bo, "Oru", norman))).ancestors
    expect ancestors.map(it => it.name) == ["Norman", "Latin"]
  })
}

test "a language can't descend from itself, or from one that isn't there" {
  play(() => {
    ann = joined("ann")
    first = invent(ann, "Old Velish")
    third = invent(ann, "Velish", invent(ann, "Middle Velish", first))
    for parent_id in [copy first, third] {
      expect set_parent(ann, first, parent_id) fails e and e.message.contains("evolve from itself")
    }

    expect set_parent(ann, first, "nothing") fails e and e.message.contains("isn't in the catalog")
  })
}

test "a language is corrected by its keeper or by staff, and by nobody else" {
  play(() => {
    ann = joined("ann")
    (latin, french) = (add_natural(ann, "Latin"), add_natural(ann, "French"))
    expect set_parent(joined("bo"), french, latin) fails e and e.kind is :forbidden
    set_parent(signed_in(each("ann", "admin")), french, latin)
    corrected = ann.send(Server.languages.entry(french))
    expect corrected.details.parent_id == latin and corrected.keeper == "ann"
  })
}

test "a language is removed only by its keeper or staff, and only if nobody relies on it" {
  play(() => {
    Club { ann, bo, cy, di, relay } = new_club()
    bo.sign_up(relay)
    _ = invent(bo.client, "New Kethri", cy.language_id)
    for player in [ann, copy bo, cy] {
      expect remove_as(player.client, player.language_id) fails e
        and e.message.contains("in a relay")
    }

    learn(bo.client, di.language_id)
    expect remove_as(di.client, di.language_id) fails e and e.message.contains("someone else")
    bo.client.send(Server.knowledge.set_known(di.language_id, false))
    expect remove_as(bo.client, di.language_id) fails e and e.kind is :forbidden
    remove_as(signed_in(each("Di", "admin")), di.language_id)
    expect di.client.send(Server.knowledge.mine()).invented.is_empty()
  })
}

test "nobody takes the credit for a language, or is given it without knowing it" {
  play(() => {
    Club { ann, bo, .. } = new_club()
    listed_early = add_natural(ann.client, "Kelen")
    credit_bo = Server.languages.credit(listed_early, bo.id)
    expect ann.client.send(credit_bo) fails e and e.message.contains("say that they know it")
    learn(bo.client, listed_early)
    expect bo.client.send(credit_bo) fails e and e.kind is :forbidden
    learn(bo.client, ann.language_id)
    expect ann.client.send(Server.languages.credit(ann.language_id, bo.id)) fails e
      and e.message.contains("already has an inventor")
  })
}

test "a credit is withdrawn by its inventor or by staff, and can then be given again" {
  play(() => {
    Club { ann, bo, cy, .. } = new_club()
    english = add_natural(ann.client, "English")
    for player in [copy bo, copy cy] { learn(player.client, english) }
    ann.client.send(Server.languages.credit(english, cy.id))
    withdrawing = Server.languages.withdraw_credit(english)
    for other in [ann, copy bo] {
      expect other.client.send(withdrawing) fails e and e.kind is :forbidden
    }

    signed_in(each("Cy", "admin")).send(withdrawing)
    expect cy.client.send(Server.knowledge.mine()).learned.map(it => it.name) == ["English"]
    expect cy.client.send(withdrawing) fails e and e.message.starts_with("Nobody is credited")

    cy.client.send(Server.languages.credit(english, bo.id))
    expect bo.client.send(Server.languages.entry(english)).is_my_invention
  })
}

test "a credit stays while its inventor waits with the language, and for good after a turn in it" {
  play(() => {
    Club { ann, bo, cy, relay, .. } = new_club()
    bo.sign_up(relay)
    cy.sign_up(relay)
    (caller, withdrawing) =
      (signed_in(each("Cy", "admin")), Server.languages.withdraw_credit(cy.language_id))
    expect caller.send(withdrawing) fails e and e.message.contains("is waiting with it")

    ann.pass(relay, fox, bo.id)
    ann.end(relay, bo.id)
    caller.send(withdrawing)
    for player in [ann, bo] {
      expect player.client.send(Server.languages.withdraw_credit(player.language_id)) fails e
        and e.message.contains("has had a turn in it")
    }
  })
}

// ## Through the page

test "the catalog shows each language under its parent, and can be searched" with test_tabs {
  play(() => {
    (ann, bo) = (joined("ann"), joined("bo"))
    tab = bo.open_tab("/languages")
    expect tab.is_visible("There are no languages yet.")
    _ = invent(ann, "Velish", add_natural(ann, "Norman", add_natural(ann, "Latin")))
    _ = invent(bo, " oru ")
    tab.reload()
    expect tab.texts(css("[role=treeitem]")) == ["Latin", "Norman", "Velish ann", "oru bo"]
    expect tab.texts(css("[role=treeitem][aria-level='3']")) == ["Velish ann"]

    tab.type("Search", "nor \u{2013}man")
    expect tab.texts(css("[role=treeitem]")) == ["Norman"]
    tab.type("Search", "vel")
    tab.click(css("[role=treeitem]"))
    expect tab.texts(css(".descent li")) == ["Latin", "Norman", "Velish"]
    expect tab.is_visible("Invented by ann") and not tab.is_visible("Edit")
    tab.click("I know this language")
    expect tab.texts(css(".speakers li")) == ["ann", "bo"]
  })
}

test "names that differ by an accent are both listed, and a search finds both" with test_tabs {
  play(() => {
    ann = joined("ann")
    _ = (add_natural(ann, "Kêlen"), add_natural(ann, "Kelen"), add_natural(ann, "Latin"))
    tab = ann.open_tab("/languages")
    tab.type("Search", "ke len")
    expect tab.texts(css("[role=treeitem]")) == ["Kelen", "Kêlen"]
    tab.type("Search", "zzz")
    expect tab.is_visible("No language matches.") and tab.count(css("[role=treeitem]")) == 0
  })
}

test "a language is added along with a parent that wasn't listed" with test_tabs {
  play(() => {
    tab = joined("ann").open_tab("/languages")
    tab.click("Add a natural language")
    tab.type("Name", "Spanish")
    tab.type("Evolved from", "Latin")
    tab.click("Add to the catalog")
    expect tab.is_visible("Choose a language from the list, or add this one first.")
    tab.click("Add “Latin”")
    tab.click("Add to the catalog")
    tab.click("Add to the catalog")
    expect tab.texts(css("[role=treeitem][aria-level='2']")) == ["Spanish"]
  })
}

// Offers `name` as the parent in the topmost form, which opens a form for it.
fn add_parent(tab: BrowserTab, name: Str) {
  tab.type("Evolved from", name)
  tab.click("Add “{name}”")
}

test "a new parent is asked where it came from, so its family's speakers aren't eligible"
    with test_tabs {
  play(() => {
    (ann, di) = (member("Ann", "Kethri"), member("Di", "Tal"))
    learn(di.client, add_natural(di.client, "Spanish", add_natural(di.client, "Latin")))
    tab = ann.client.open_tab("/my-languages")
    tab.click("Register a language")
    tab.type("Name", "Velish")
    add_parent(tab, "Old French")
    expect tab.value("Name") == "Old French"
    add_parent(tab, "Vulgar Latin")
    tab.type("Evolved from", "Latin")
    tab.click("Add to the catalog")
    tab.click("Add to the catalog")
    expect tab.value("Name") == "Velish" and tab.value("Evolved from") == "Old French"
    tab.click("Add to the catalog")

    tab.click(css(".tile", showing: "Velish"))
    expect tab.texts(css(".descent li")) == ["Latin", "Vulgar Latin", "Old French", "Velish"]
    relay = Member { ..ann, language_id: id_named(ann.client, "Velish") }.start("The Fox")
    di.sign_up(relay)
    expect ann.lineup(relay).left_out.map(it => it.conflict?.ancestor else "") == ["Latin"]
  })
}

fn id_named(player: TestClient, name: Str) -> Text {
  catalog = player.send(Server.languages.catalog())
  catalog.first_where(it => it.name == name)?.id else panic("it isn't listed")
}

test "a new parent whose name is corrected in its own form is chosen by that name" with test_tabs {
  play(() => {
    tab = joined("ann").open_tab("/languages")
    tab.click("Add a natural language")
    add_parent(tab, "Latni")
    tab.type("Name", "Latin")
    tab.click("Add to the catalog")
    expect tab.value("Evolved from") == "Latin" and not tab.is_visible("Add “Latni”")
  })
}

// Each form that has the field "Evolved from".
type Form = invention | natural | known | correction

// Opens a form for a language named Velish, and returns the label of the button that saves it.
fn open_form(tab: BrowserTab, form: Form, player: TestClient) -> Str {
  match form {
    :invention => tab.click("Register a language")
    :natural => {
      tab.visit("/languages")
      tab.click("Add a natural language")
    }
    :known => {
      tab.type("Languages that you know", "Vel")
      tab.click("Add “Vel” to the catalog")
    }
    :correction => {
      tab.visit("/languages/{invent(player, "Vel")}")
      tab.click("Edit")
    }
  }

  tab.type("Name", "Velish")
  if form is :correction { "Save" } else { "Add to the catalog" }
}

test "a parent's form names its daughter, if that has a name yet" (form: Form) with test_tabs {
  set_time_limit(2m)
  play(() => {
    ann = joined("ann")
    tab = ann.open_tab("/my-languages")
    _ = open_form(tab, form, ann)
    add_parent(tab, "Old French")
    expect tab.is_visible("Add the parent of Velish")
    add_parent(tab, "Latin")
    expect tab.is_visible("Add the parent of Old French")

    tab.click("Cancel")
    tab.type("Name", " ")
    add_parent(tab, "Latin")
    expect tab.is_visible("Add its parent")
  })
}

type Depth = Int where 1 <= it <= 3

test "the catalog gets just the descent that was entered, from any form and at any depth" (
  form: Form,
  depth: Depth,
  is_from_latin: Bool,
  has_false_start: Bool,
) with test_tabs {
  set_time_limit(2m)
  play(() => {
    ann = joined("ann")
    _ = add_natural(ann, "Latin")
    tab = ann.open_tab("/my-languages")
    save = open_form(tab, form, ann)
    var line: List<Text> = ["Velish"]
    for number in 1..=depth {
      tab.type("About it", "Form {number}")
      if has_false_start {
        add_parent(tab, "Mistake")
        if number == 2 { tab.press("escape") } else { tab.click("Cancel") }
        expect tab.value("Evolved from") == "Mistake"
      }

      add_parent(tab, "Elder {number}")
      line.push("Elder {number}")
    }

    if is_from_latin {
      tab.type("Evolved from", "Latin")
      line.push("Latin")
    }

    for number in reverse 1..=depth {
      tab.click("Add to the catalog")
      expect (tab.value("Name"), tab.value("Evolved from"), tab.value("About it"))
        == (line[number - 1], line[number], "Form {number}")
    }

    tab.click(save)
    ancestors = ann.send(Server.languages.entry(id_named(ann, "Velish"))).ancestors
    expect ancestors.map(it => it.name) == line[1..]
    expect ann.send(Server.languages.catalog()).size == depth + 2
  })
}

test "a keeper is told why a parent won't do, and can clear it" with test_tabs {
  play(() => {
    ann = joined("ann")
    velish = invent(ann, "Velish", add_natural(ann, "Latin"))
    tab = ann.open_tab("/languages/{velish}")
    tab.click("Edit")
    expect tab.value("Evolved from") == "Latin"
    tab.type("Evolved from", "Velish")
    tab.click("Save")
    expect tab.screen().contains("can't evolve from itself")
    tab.type("Evolved from", "")
    tab.click("Save")
    expect tab.is_visible("It has no parent in the catalog.")
  })
}

test "a keeper credits an inventor who has joined since, and they remove it" with test_tabs {
  play(() => {
    (ann, bo) = (joined("ann"), joined("bo"))
    kelen = add_natural(ann, "Kelen")
    learn(bo, kelen)
    anns_tab = ann.open_tab("/languages/{kelen}")
    anns_tab.click("More")
    anns_tab.click("Credit bo as its inventor")
    anns_tab.click("Credit them")
    expect anns_tab.is_visible("Invented by bo") and not anns_tab.is_visible("More")

    tab = bo.open_tab("/languages/{kelen}")
    tab.click("More")
    tab.click("Remove from the catalog")
    tab.click("Remove")
    expect tab.address() == "/languages" and tab.is_visible("There are no languages yet.")
  })
}

test "someone who was wrongly credited withdraws that, and can then say that they don't know it"
    with test_tabs {
  play(() => {
    Club { ann, cy, relay, .. } = new_club()
    english = add_natural(ann.client, "English")
    learn(cy.client, english)
    ann.client.send(Server.languages.credit(english, cy.id))
    tab = cy.client.open_tab("/languages/{english}")
    tab.click("More")
    tab.click("Withdraw Cy's credit")
    tab.click("Withdraw it")
    expect tab.is_visible("Added to the catalog by Cy") and tab.is_checked("I know this language")
    expect Member { ..cy, language_id: english }.sign_up(relay) fails e
      and e.message == "Choose a language that you invented."

    tab.click("I know this language")
    expect cy.client.send(Server.knowledge.mine()).learned.is_empty()
  })
}
