// Looks ahead for an order that gets the text to as many waiting players as it can. Taking whoever
// is first in line can strand a player whom only one other could have handed it to.
//
// Players are numbered from 0, longest wait first. This only proposes: each real hand-over is
// checked by itself.

// A set of players is kept in the bits of one number.
pub const max_players = 60

// That covers every position that 12 players can be in, which is 12 * 2^11. With more players, the
// order is the best that was found in that many tries.
const max_positions = 25_000

pub fn longest_order(
  count: Size,
  may_start: fn(Int) -> Bool,
  may_follow: fn(Int, Int) -> Bool,
) -> List<Int> {
  require count <= max_players

  var search = Search {
    receivers: List.filled_by(count, from => players_where(count, to => may_follow(from, to))),
    senders: List.filled_by(
      count,
      to => players_where(count, from => from != to and may_follow(from, to)),
    ),
  }

  search.extend(players_where(count, _ => true), players_where(count, may_start))
  search.best
}

fn only(player: Int) -> u64 { u64(1) << player }

fn players_where(count: Size, is_wanted: fn(Int) -> Bool) -> u64 {
  var players: u64 = 0
  for player in 0..count {
    if is_wanted(player) { players |= only(player) }
  }

  players
}

type Search {
  receivers: List<u64>,  // whom each player could hand the text to
  senders: List<u64>,    // whom each could get it from
  order: List<Int> = [],
  best: List<Int> = [],

  // A position is who is left and who has the text. How it came about makes no difference.
  tried: Set<(u64, Int)> = Set(),
}

// Tries each way of continuing `order`, given who is left and who could take the text now.
fn Search.extend(edit self, left: u64, eligible: u64) {
  if @order.size > @best.size { @best = @order }
  for player in @hardest_first(left, eligible) {
    if @best.size == @senders.size or @tried.size >= max_positions { return }
    rest = left & ~only(player)
    if not @tried.add((rest, player)) { continue }
    @order.push(player)

    // allow(may-not-terminate): each call has one player fewer left, so it goes at most 60 deep.
    @extend(rest, copy @receivers[player])
    _ = @order.pop()
  }
}

// Those with the fewest other chances go first. The sort is stable, so a tie goes to the longest
// wait.
fn Search.hardest_first(self, left: u64, eligible: u64) -> List<Int> {
  var players = List<Int>()
  for player in 0..@senders.size {
    if (left & eligible & only(player)) != 0 { players.push(player) }
  }

  players.sort_by(player => (@senders[player] & left).count_ones())
  players
}
