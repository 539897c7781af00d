// Where a relay's text has been, and where it could go next.
import icons { Icon }
import widgets/dialog
import widgets/relative_time { RelativeTime }
import ../../src/lineup { Candidate, Lineup }
import ../../src/queue
import ../../src/relays { Player, Progress, ShownTurn }
import ../../src/turns
import ./deadlines { Due, MoreTime }
import ./lineup_sentences { away_text, conflict_text }

// `upcoming` is none once the relay has ended.
pub view Route(relay: Progress, upcoming: Lineup?) {
  <div class="card stack">
    <h2>
      if upcoming is none { "The route it took" } else { "The route so far" }
    </h2>
    <ol id="turns">
      for turn in relay.turns key turn.player.id { <TurnRow relay={relay} turn={turn}/> }
    </ol>
    if upcoming is some(next) {
      <Plan relay={relay} upcoming={next}/>
    } else if not relay.waiting.is_empty() {
      <p class="muted">
        "It ended before it reached {relay.waiting.map(it => it.name).join(", ")}."
      </p>
    }
  </div>
}

view TurnRow(relay: Progress, turn: ShownTurn) {
  live time = turn.ended_at else turn.began_at
  var is_extending = false

  <li class={turn.status.name}>
    <span class="stop">
      match turn.status {
        :passed => "{turn.number}"
        :writing => <Icon name={icons.flame}/>
        :dropped => <Icon name={icons.x}/>
      }
    </span>
    <div>
      <Who player={turn.player}/>
      <small>
        match turn.status {
          :passed => "Passed it on"
          :writing => if turn.number == 1 { "Writing the opening" } else { "Holds the text" }
          :dropped => if turn.ran_out { "Ran out of time" } else { "Turn ended without a passage" }
        }
        " · "
        <RelativeTime at={@time} is_past={true}/>
      </small>
      if turn.deadline is not none { <p class="due"><Due deadline={turn.deadline}/></p> }
    </div>
    if relay.is_host and turn.status is :writing and not turn.player.is_me {
      <span class="row actions">
        if turn.deadline is not none {
          <button class="small" on.click={@is_extending = true}>"Give more time"</button>
        }
        <button class="small" on.click={await take_back(relay.id, turn.player)}>
          "Take it back"
        </button>
      </span>
    }
    if @is_extending and turn.deadline is not none {
      <MoreTime relay_id={relay.id} turn={turn} on.close={@is_extending = false}/>
    }
  </li>
}

fn take_back(relay_id: Text, player: Player) {
  detail = "Their draft won't be used, and they can't rejoin this relay. You can then hand the same passage to someone else."
  if await dialog.confirm(
    "Take the text back from {player.name}?",
    detail,
    accept: "Take it back",
    is_destructive: true,
  ) {
    await Server.turns.drop(relay_id, player.id)
  }
}

view Plan(relay: Progress, upcoming: Lineup) {
  if not upcoming.planned.is_empty() {
    <hgroup>
      <h2>"Suggested order"</h2>
      <p class="muted">
        "It reaches as many players as we could fit, and changes as people sign up."
      </p>
    </hgroup>
    <ol id="planned">
      for i, candidate in upcoming.planned key candidate.player.id {
        <CandidateRow relay={relay} candidate={candidate} language={upcoming.latest.language}>
          "{relay.turns.count(turn => turn.status != :dropped) + i + 1}"
        </CandidateRow>
      }
    </ol>
  }
  if not upcoming.left_out.is_empty() {
    <hgroup>
      <h2>"No place yet"</h2>
      <p class="muted">
        if upcoming.free_first is none {
          "A newcomer with an unrelated language could make room for them."
        } else {
          "There's no order until someone is free to go next."
        }
      </p>
    </hgroup>
    <ul id="left-out">
      for candidate in upcoming.left_out key candidate.player.id {
        <CandidateRow relay={relay} candidate={candidate} language={upcoming.latest.language}>
          <Icon name={icons.hourglass}/>
        </CandidateRow>
      }
    </ul>
  }
}

// `language` is that of the passage which is to be handed on next.
view CandidateRow(relay: Progress, candidate: Candidate, language: Str, children: view()) {
  live player = candidate.player

  <li class="waiting">
    <span class="stop">children()</span>
    <div>
      <Who player={@player}/>
      <small>
        if candidate.conflict is some(conflict) {
          "Can't go next: knows {conflict_text(conflict, language)}"
          if candidate.away is some(away) { " · {away_text(away)}" }
        } else if candidate.away is some(away) {
          {away_text(away)}
        } else {
          "Could go next"
        }
      </small>
    </div>
    if relay.is_host {
      <button
        class="ghost small"
        aria-label="Remove {@player.name}"
        on.click={await remove(relay.id, @player)}
      >
        "Remove"
      </button>
    }
  </li>
}

fn remove(relay_id: Text, player: Player) {
  if await dialog.confirm(
    "Remove {player.name} from the queue?",
    accept: "Remove",
    is_destructive: true,
  ) {
    await Server.queue.remove(relay_id, player.id)
  }
}

view Who(player: Player) {
  <p class="who">
    <strong>{player.name}</strong>
    if player.is_me { " (you)" }
    " in "
    <a href="/languages/{player.language_id}">{player.language}</a>
  </p>
}
