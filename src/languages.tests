import test_tabs { css }
import server/scenarios { TestClient }
import ./account { joined }
import ./main { play }

with scenarios

// Registers a player's own language, and returns its id.
pub fn invent(player: TestClient, name: Title) -> Text {
  player.send(Server.languages.add(true, Details { name }))
}

// Adds a natural language, and returns its id.
pub fn add_natural(player: TestClient, name: Title) -> Text {
  player.send(Server.languages.add(false, Details { name }))
}

test "the catalog lists everyone's languages by name" with test_tabs {
  play(() => {
    (ann, bo) = (joined("ann"), joined("bo"))
    _ = (invent(ann, "Velish"), add_natural(ann, "Latin"), invent(bo, " oru "))
    expect bo.open_tab("/").texts(css("main li")) == ["Latin", "oru by bo", "Velish by ann"]
  })
}

test "a language is listed once, however its name is typed" {
  play(() => {
    _ = add_natural(joined("ann"), "Latin")
    expect invent(joined("bo"), each("Latin", " LATIN ", "La\u{200b}tin")) fails e
      and e.message == "Latin is already in the catalog."
  })
}
