import calls { Edit, Seen }
import time
import server/access_test { Customer }
import server/request_search
import server/scenarios { Reply, TestClient, anonymous }
import server/two_worlds
import ./account { joined, signed_in }
import ./catalog_helpers { add_natural, learn, remove_as, set_parent }
import ./club { Club, Member, dog, fox, march_day, member, new_club }
import ./main { play }
import ./passages { Writing }
import ./people { invited }
import ./state { Title }
import ./turns
import ./absences
import ./languages
import ./people
import ./queue
import ./relays
import ./reset
import ./words

// This fails if a user can see or change what's another's, or use what's only for staff. It finds
// each export by itself. What the app is meant to share is listed here.
test "each route keeps users apart" with scenarios {
  set_time_limit(5m)
  access_test.run(play, set_up_users, [
    :shared("/_calls/account/join"),
    :shared("/_calls/reset/*"),
    :shared("/_calls/languages/catalog"),
    :shared("/_calls/languages/entry"),
    :shared("/_calls/knowledge/speakers"),
    :shared("/_calls/knowledge/set_known"),
    :shared("/_calls/lineup/next"),
    :shared("/_calls/relays/one"),
    :shared("/_calls/relays/may_end"),
    :shared("/_calls/relays/running"),
    :shared("/_calls/relays/ended"),
    :shared("/_calls/story/chapters"),
    :shared("/_calls/words/page"),
    :shared_input("/_calls/queue/sign_up", "relay_id"),
    :shared_input("/_calls/queue/remove", "relay_id"),
    :shared_input("/_calls/languages/add", "parent_id"),
    :shared_input("/_calls/languages/update", "parent_id"),
  ])
}

test "no request breaks a rule or panics" (seed: request_search.Seed) with scenarios {
  set_time_limit(5m)
  request_search.run(play, seed, set_up_users)
}

// The first test lets a `:shared` route send anything. This one plays a scene twice, changing only
// a secret, and fails if any route then sends an outsider something different. The tests after
// it do the same for passages, drafts and absences.
test "only staff can tell what a member's email address is" with scenarios {
  set_time_limit(5m)
  two_worlds.run(play, worlds => {
    (admin, (flo, _)) = (signed_in("admin"), invited("flo"))
    Club { ann, di, relay, .. } = new_club()
    outsiders: List<TestClient> = [flo, copy di.client, anonymous()]
    _ = worlds.secretly_either(
      owner: admin,
      outsiders: outsiders,
      () => admin.post_call(Server.people.invite("Eve", "eve@example.com", :member)),
      () => admin.post_call(Server.people.invite("Eve", "eva@example.com", :member)),
    )
    pry(outsiders, relay, ann.id, di.language_id)
  })
}

// Sends the calls that two_worlds can't make up by itself, aimed at the turn of `author_id` and at
// the words of the relay's languages. It compares whatever each outsider gets back.
fn pry(outsiders: [TestClient], relay: Str, author_id: Str, language_id: Str) {
  route = outsiders[0].send(Server.relays.one(relay)).turns
  for outsider in outsiders {
    for turn in route {
      for search in ["", "moon", "water"] {
        _ = outsider.post_call(Server.words.page(turn.player.language_id, search, 1))
      }
    }

    _ = outsider.post_call(Server.queue.sign_up(relay, language_id))
    _ = outsider.post_call(Server.turns.drop(relay, author_id))
    _ = outsider.post_call(Server.reset.set_password(author_id, "another-password"))
  }
}

// two_worlds only tries a write for which it has seen a request that works. So this club has
// extended and given up a turn, left a queue, removed an absence, set a password, and withdrawn and
// given a credit.
fn practiced_club() -> Club {
  club = new_club()
  _ = invited("flo")
  other = club.ann.start("The Owl")
  club.ann.set_turn_days(other, 3)
  club.cy.sign_up(other)
  club.ann.pass(other, dog, club.cy.id)
  club.ann.extend(other, club.cy.id, 1)
  club.ann.drop(other, club.cy.id)
  club.di.sign_up(other)
  club.di.leave(other)
  club.di.client.send(Server.absences.remove(club.di.go_away(20, 21)))
  club.di.client.send(Server.languages.withdraw_credit(club.di.language_id))
  club.di.client.send(Server.languages.credit(club.di.language_id, club.di.id))
  club
}

fn saving(author: Member, relay: Str, writing: Writing) -> Reply {
  author.client.post_call(Server.passages.save(relay, Edit.of(author.desk(relay).own, writing)))
}

fn passing(author: Member, relay: Str, writing: Writing, next_id: Text?) -> Reply {
  _ = saving(author, relay, writing)
  author.client.post_call(Server.turns.pass_on(relay, Seen.of(writing), next_id))
}

// The host may end the relay, or take the text back and hand it to someone else, and both of those
// are meant to show the passage.
test "only the next player can tell what a passage says, and not the host or an admin"
    with scenarios {
  set_time_limit(5m)
  two_worlds.run(
    play,
    worlds => {
      Club { ann, bo, cy, di, relay } = practiced_club()
      for player in [copy bo, copy cy, copy di] { player.sign_up(relay) }
      ann.pass(relay, fox, bo.id)
      outsiders: List<TestClient> = [
        copy ann.client,
        copy di.client,
        signed_in("admin"),
        anonymous(),
      ]
      _ = worlds.secretly_either(
        owner: bo.client,
        outsiders: outsiders,
        () => passing(bo, relay, dog, cy.id),
        () => passing(bo, relay, fox, cy.id),
      )
      pry(outsiders, relay, bo.id, di.language_id)
    },
    except: ["POST /_calls/turns/end_relay", "POST /_calls/turns/hand_on"],
  )
}

test "staff can't tell what a passage says while its host is disabled, short of ending the relay"
    with scenarios {
  set_time_limit(5m)
  two_worlds.run(
    play,
    worlds => {
      Club { ann, bo, cy, di, relay } = practiced_club()
      for player in [copy bo, copy cy] { player.sign_up(relay) }
      ann.pass(relay, fox, bo.id)
      ann.set_disabled(true)
      outsiders: List<TestClient> = [signed_in("admin")]
      _ = worlds.secretly_either(
        owner: bo.client,
        outsiders: outsiders,
        () => passing(bo, relay, dog, cy.id),
        () => passing(bo, relay, fox, cy.id),
      )
      pry(outsiders, relay, cy.id, di.language_id)
      _ = outsiders[0].post_call(Server.people.withdraw(bo.id))
    },
    except: ["POST /_calls/turns/end_relay"],
  )
}

test "not even the next player can tell what a passage means" with scenarios {
  set_time_limit(5m)
  two_worlds.run(play, worlds => {
    Club { ann, bo, relay, .. } = practiced_club()
    bo.sign_up(relay)
    _ = worlds.secretly_either(
      owner: ann.client,
      outsiders: [copy bo.client],
      () => passing(ann, relay, fox, bo.id),
      () => passing(ann, relay, Writing { ..fox, meaning: "Something else." }, bo.id),
    )
    pry([copy bo.client], relay, ann.id, bo.language_id)
  })
}

test "a draft that wasn't passed on stays secret after the relay ends" with scenarios {
  set_time_limit(5m)
  two_worlds.run(play, worlds => {
    Club { ann, bo, relay, .. } = practiced_club()
    bo.sign_up(relay)
    ann.pass(relay, fox, bo.id)
    outsiders: List<TestClient> = [copy ann.client, signed_in("admin")]
    _ = worlds.secretly(owner: bo.client, outsiders: outsiders, () => saving(bo, relay, dog))
    ann.end(relay, bo.id)
    pry(outsiders, relay, bo.id, ann.language_id)
  })
}

// One of the secret lists repeats a line that's already shown, and the other has a new word.
test "a language's words, their count and a search give away nothing of a secret passage"
    with scenarios {
  set_time_limit(5m)
  two_worlds.run(
    play,
    worlds => {
      Club { ann, bo, cy, di, relay } = practiced_club()
      earlier = bo.start("The Well")
      bo.pass(earlier, dog, none)
      bo.end(earlier, none)
      for player in [copy bo, copy cy] { player.sign_up(relay) }
      ann.pass(relay, fox, bo.id)
      outsiders: List<TestClient> = [copy ann.client, copy di.client, signed_in("admin")]
      _ = worlds.secretly_either(
        owner: bo.client,
        outsiders: outsiders,
        () => passing(bo, relay, Writing { ..dog, word_list: "hemi = moon" }, cy.id),
        () => passing(bo, relay, Writing { ..dog, word_list: "ama = water" }, cy.id),
      )
      pry(outsiders, relay, bo.id, di.language_id)
    },
    except: ["POST /_calls/turns/end_relay", "POST /_calls/turns/hand_on"],
  )
}

// The invariants look inside a passage to see whether it's finished.
test "nobody can tell whether a draft is finished, even by taking its turn back" with scenarios {
  set_time_limit(5m)
  two_worlds.run(play, worlds => {
    Club { ann, bo, cy, relay, .. } = practiced_club()
    bo.sign_up(relay)
    ann.pass(relay, fox, bo.id)
    outsiders: List<TestClient> = [copy cy.client, copy ann.client]
    _ = worlds.secretly_either(
      owner: bo.client,
      outsiders: outsiders,
      () => saving(bo, relay, dog),
      () => saving(bo, relay, Writing { text: dog.text }),
    )
    pry(outsiders, relay, bo.id, cy.language_id)
    expect bo.progress(relay).my_part is :dropped and cy.progress(relay).my_part is :waiting
    ann.hand_on(relay, ann.id, cy.id)
  })
}

test "nobody can tell any more of an absence than when its player is free" with scenarios {
  set_time_limit(5m)
  two_worlds.run(play, worlds => {
    Club { ann, bo, cy, relay, .. } = practiced_club()
    bo.sign_up(relay)
    outsiders: List<TestClient> = [copy ann.client, copy cy.client, signed_in("admin")]
    _ = worlds.secretly_either(
      owner: bo.client,
      outsiders: outsiders,
      () => bo.client.post_call(Server.absences.add(march_day(1), march_day(10))),
      () => bo.client.post_call(Server.absences.add(time.date(Moment.epoch()), march_day(10))),
    )
    pry(outsiders, relay, ann.id, cy.language_id)
  })
}

// List what a lower role may use after `except`, so that a route that's added later is refused too.
const only_for_admins = """
  /_calls/people/* except /_calls/people/list /_calls/people/invite /_calls/people/withdraw
  /_calls/people/set_disabled
  """

// This is called for each of two users, on one server. If the test can't make an export work, it
// prints a line to add here, and a release waits for that.
fn set_up_users(name: Str) -> Customer {
  (host, player) =
    (member(name, titled("High", name)), member("player-{name}", titled("Low", name)))
  (signed_out, admin) = (joined("old-{name}"), signed_in("admin"))
  expect signed_out.post("/_calls/sign_out", "").status() == 204
  ((clerk, _), (leaver, leaver_id)) =
    (invited("clerk-{name}", :staff), invited("left-{name}", :staff))
  admin.send(Server.people.set_role(invited("risen-{name}").1, :staff))
  play_relays(name, host, player)
  Customer {
    people: [host.client, player.client],
    staff: [copy admin, copy clerk],  // They may see every user's data.
    staff_only: ["/_calls/people/*"],
    refused: [(signed_out, "/_calls/account/my_name"), (clerk, only_for_admins)],
    leavers: [(leaver, admin.new_call(Server.people.set_disabled(leaver_id, true)))],
  }
}

fn titled(word: Str, name: Str) -> Title { Title.of("{word} {name}") else panic("too long") }

// Takes a relay through each of its steps, and leaves another with the player holding its text.
fn play_relays(name: Str, host: Member, player: Member) {
  parent = add_natural(host.client, titled("Old", name))
  set_parent(host.client, host.language_id, parent)
  learn(host.client, parent)
  host.client.send(Server.languages.credit(parent, host.id))
  host.client.send(Server.languages.withdraw_credit(parent))
  host.client.send(Server.languages.credit(parent, host.id))
  remove_as(host.client, add_natural(host.client, titled("Mistaken", name)))
  host.client.send(Server.absences.remove(host.go_away(20, 21)))
  host.go_away(22, 23)
  writing = Writing { ..fox, text: titled("Sa", name), meaning: titled("The", name) }

  finished = host.start(titled("Finished", name))
  host.pass(finished, writing, none)
  player.sign_up(finished)
  host.remove(finished, player.id)
  player.sign_up(finished)
  host.hand_on(finished, host.id, player.id)
  player.drop(finished, player.id)
  host.end(finished, none)

  running = host.start(titled("Running", name))
  host.set_turn_days(running, 30)
  player.sign_up(running)
  host.pass(running, writing, player.id)
  host.extend(running, player.id, 1)
}
