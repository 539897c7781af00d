import server/scenarios
import ./club { Club, member, new_club }
import ./knowledge { learn }
import ./languages { set_parent }
import ./main { play }

with scenarios

fn names(candidates: [Candidate]) -> List<Text> { candidates.map(it => it.player.name) }

test "a player who knows a relative waits for another language, and is told why" {
  play(() => {
    Club { ann, bo, di, relay, .. } = new_club()
    di.sign_up(relay)
    bo.sign_up(relay)
    lineup = ann.lineup(relay)
    expect lineup.suggested_id == bo.id and names(lineup.planned) == ["Bo", "Di"]
    expect lineup.planned[1].conflict == Conflict { known: "Spanish", ancestor: "Latin" }
  })
}

test "the suggestion looks ahead, so that nobody is stranded" {
  play(() => {
    Club { ann, bo, cy, di, relay } = new_club()

    // Nobody can follow Bo, so the first in line has to go last.
    learn(cy.client, bo.language_id)
    learn(di.client, bo.language_id)
    for player in [bo, copy cy, di] { player.sign_up(relay) }
    lineup = ann.lineup(relay)
    expect lineup.suggested_id == cy.id and names(lineup.planned) == ["Cy", "Di", "Bo"]
  })
}

test "nobody is suggested if nobody is waiting, or all who are know a relative" {
  play(() => {
    Club { ann, di, relay, .. } = new_club()
    expect ann.lineup(relay).suggested_id is none

    // Ed has never studied Velish, but has invented a daughter of it.
    di.sign_up(relay)
    member("Ed", "New Velish", ann.language_id).sign_up(relay)
    lineup = ann.lineup(relay)
    expect lineup.suggested_id is none and lineup.planned.is_empty()
    expect names(lineup.left_out) == ["Di", "Ed"]
  })
}

test "the suggestion follows a correction to the catalog" {
  play(() => {
    Club { ann, di, relay, .. } = new_club()
    di.sign_up(relay)
    set_parent(ann.client, ann.language_id, none)
    expect ann.lineup(relay).suggested_id == di.id
  })
}
