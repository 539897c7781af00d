import test_tabs { css }
import server/scenarios
import ./account { joined }
import ./catalog_helpers { add_natural, invent, learn }
import ./club { member }
import ./main { play }

with scenarios

test "a player knows what they invented and what they say, but not all that they add" {
  play(() => {
    (ann, bo) = (joined("ann"), joined("bo"))
    _ = (invent(ann, "Velish"), add_natural(ann, "Latin"))
    oru = invent(bo, "Oru")
    learn(ann, oru)
    learn(ann, oru)
    known = ann.send(Server.knowledge.mine())
    expect known.invented.map(it => it.name) == ["Velish"]
    expect known.learned.map(it => it.name) == ["Oru"]
    expect bo.send(Server.knowledge.speakers(oru)).map(it => it.name) == ["ann", "bo"]

    ann.send(Server.knowledge.set_known(oru, false))
    expect ann.send(Server.knowledge.mine()).learned.is_empty()
  })
}

test "nobody can say that they don't know their own language" {
  play(() => {
    ann = joined("ann")
    expect ann.send(Server.knowledge.set_known(invent(ann, "Velish"), false)) fails e
      and e.message == "You invented it, so you know it."
  })
}

test "a player keeps up to 200 languages, and lists up to 300" {
  set_time_limit(2m)
  play(() => {
    (ann, bo) = (joined("ann"), joined("bo"))
    for number in 1..=200 { _ = invent(ann, state.Title.of("Ann {number}") else never) }
    expect invent(ann, "One more") fails e and e.message.contains("200 languages")
    for number in 1..=100 {
      learn(ann, invent(bo, state.Title.of("Bo {number}") else never))
    }

    expect learn(ann, invent(bo, "One more")) fails e and e.message.contains("up to 300")
  })
}

test "a player registers a language, and lists others that they know" with test_tabs {
  play(() => {
    (ann, bo) = (joined("ann"), joined("bo"))
    _ = invent(bo, "Oru")
    tab = ann.open_tab("/my-languages")
    tab.click("Register a language")
    tab.type("Name", "Velish")
    tab.type("Evolved from", "Oru")
    tab.click("Add to the catalog")
    expect tab.texts(css(".tile > *")) == ["Velish", "Evolved from Oru"]

    tab.type("Languages that you know", "oru")
    tab.click(css("[role=option]", text: "Oru"))
    tab.type("Languages that you know", "Welsh")
    tab.click("Add “Welsh” to the catalog")
    expect tab.value("Name") == "Welsh"
    tab.click("Add to the catalog")
    expect ann.send(Server.knowledge.mine()).learned.map(it => it.name) == ["Oru", "Welsh"]

    tab.click("Remove: Oru")
    expect ann.send(Server.knowledge.mine()).learned.map(it => it.name) == ["Welsh"]
    expect tab.count(css(".chip")) == 1
  })
}

test "a language is found with the apostrophe that a phone types, and isn't offered as new"
    with test_tabs {
  play(() => {
    ann = joined("ann")
    _ = add_natural(ann, "Na'vi")
    tab = ann.open_tab("/my-languages")
    tab.type("Languages that you know", "na’vi")
    expect tab.texts(css("[role=option]")) == ["Na'vi"]
  })
}

test "someone who types Na´vi picks Na'vi, and so isn't eligible for its daughter" with test_tabs {
  play(() => {
    ann = member("Ann", "Velish", add_natural(joined("Scholar"), "Na'vi"))
    bo = member("Bo", "Oru")
    tab = bo.client.open_tab("/my-languages")
    tab.type("Languages that you know", "Na\u{b4}vi")
    expect tab.texts(css("[role=option]")) == ["Na'vi"]
    tab.click(css("[role=option]"))

    relay = ann.start("The Fox")
    bo.sign_up(relay)
    expect ann.lineup(relay).suggested_id is none
    expect ann.lineup(relay).left_out.map(it => it.conflict?.ancestor else "") == ["Na'vi"]
  })
}
