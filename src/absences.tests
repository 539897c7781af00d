import test_tabs { css }
import server/scenarios
import ./account { signed_in }
import ./club { Club, Member, march_day, member, new_club, wait_until }
import ./main { play }

with scenarios

fn listed(player: Member) -> List<(Int, Int)> {
  player.client.send(Server.absences.mine())
    .map(it => (Int(it.first_day.day), Int(it.last_day.day)))
}

test "a player lists up to ten absences, and one that's over or removed makes room" {
  play(() => {
    bo = member("Bo", "Oru")
    ids = List.filled_by(10, i => bo.go_away(10 - i, 10 - i))
    expect listed(bo) == List.filled_by(10, i => (i + 1, i + 1))
    expect bo.go_away(20, 21) fails e and e.message.contains("up to 10 absences")

    bo.client.send(Server.absences.remove(ids[0]))
    bo.go_away(20, 21)
    wait_until(1, "23:59")
    expect listed(bo)[0] == (1, 1)
    expect bo.go_away(22, 23) fails e and e.message.contains("up to 10 absences")
    wait_until(2, "00:00")
    expect listed(bo)[0] == (2, 2)
    bo.go_away(22, 23)
    expect listed(bo)[8..] == [(20, 21), (22, 23)]
  })
}

test "an absence is refused if it ends before it begins, or is over" {
  play(() => {
    bo = member("Bo", "Oru")
    expect bo.go_away(9, 8) fails e and e.message == "An absence can't end before it begins."
    wait_until(5, "00:00")
    expect bo.go_away(1, 4) fails e and e.message.contains("already over")
    bo.go_away(1, 5)
    expect listed(bo) == [(1, 5)]
  })
}

test "nobody else adds, removes or sees a player's absence" {
  play(() => {
    Club { bo, cy, .. } = new_club()
    id = bo.go_away(4, 10)
    for other in [Member { ..cy, client: signed_in("admin") }, cy] {
      other.go_away(5, 10)
      expect other.client.send(Server.absences.remove(id)) fails e and e.kind is :not_found
      expect listed(other) == [(5, 10)] and listed(bo) == [(4, 10)]
    }
  })
}

// ## Through the page

test "a player adds an absence, is told why another won't do, and removes the first"
    with test_tabs {
  play(() => {
    tab = member("Bo", "Oru").client.open_tab("/")
    tab.click("Away dates")
    expect tab.screen().contains("Both days are included, and are in UTC.")
    for (first_day, last_day) in [(4, 10), (9, 8)] {
      tab.type("First day", "{march_day(first_day)}")
      tab.type("Last day", "{march_day(last_day)}")
      tab.click("Add")
    }

    expect tab.is_visible("An absence can't end before it begins.")
    expect tab.texts(css("#absences li > div")) == ["Mar 4, 2027 to Mar 10, 2027"]
    tab.click("Remove Mar 4, 2027 to Mar 10, 2027")
    expect tab.is_visible("You've listed no absence.")
  })
}
