// How scenes add to the catalog, correct it, and say what a player knows.
import calls { Edit, Seen }
import server/scenarios { TestClient }
import ./knowledge
import ./languages { Details }
import ./state { Title }

// Registers a player's own language, and returns its id.
pub fn invent(player: TestClient, name: Title, parent_id: Text? = none) -> Text {
  player.send(Server.languages.add(true, Details { name, parent_id }))
}

// Adds a natural language, and returns its id.
pub fn add_natural(player: TestClient, name: Title, parent_id: Text? = none) -> Text {
  player.send(Server.languages.add(false, Details { name, parent_id }))
}

pub fn set_parent(player: TestClient, id: Str, parent_id: Text?) {
  seen = player.send(Server.languages.entry(id)).details
  _ = player.send(Server.languages.update(id, Edit.of(seen, Details { ..seen, parent_id })))
}

pub fn remove_as(player: TestClient, id: Str) {
  player.send(Server.languages.remove(id, Seen.of(player.send(Server.languages.entry(id)).details)))
}

pub fn learn(player: TestClient, language_id: Str) {
  player.send(Server.knowledge.set_known(language_id, true))
}
