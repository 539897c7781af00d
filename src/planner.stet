// Looks ahead for an order that gets the text to as many waiting players as it can. Taking whoever
// is first in line can strand a player whom only one other could have handed it to.
//
// Players are numbered from 0, longest wait first. It's proved that the order can be followed, and
// only tested that it's the longest. Each real hand-over is still checked by itself.

// A set of players is kept in the bits of one number.
pub const max_players = 60

// That covers every position that 12 players can be in, which is 12 * 2^11. With more players, the
// order is the best that was found in that many tries.
const max_positions = 25_000

pub fn longest_order(
  count: Size,
  may_start: fn(Int) -> Bool,
  may_follow: fn(Int, Int) -> Bool,
) -> List<Int> {
  require count <= max_players
  claim every i in 0..result.size { 0 <= result[i] < count }
  claim every i in 0..result.size, j in 0..i { result[j] != result[i] }
  claim if result.first() is some(first) {
    may_start(first)
  } else {
    every player in 0..count { not may_start(player) }
  }

  claim every i in 1..result.size { may_follow(result[i - 1], result[i]) }

  var search = Search {
    starters: players_where(count, may_start),
    receivers: List.filled_by(count, from => players_where(count, to => may_follow(from, to))),
    senders: List.filled_by(
      count,
      to => players_where(count, from => from != to and may_follow(from, to)),
    ),
  }

  search.extend(players_where(count, _ => true), copy search.starters)
  search.best
}

fn only(player: Int) -> u64 { u64(1) << player }

spec fn has(players: u64, player: Int) -> Bool {
  0 <= player < 64 and (players & (u64(1) << player)) != 0
}

fn players_where(count: Size, is_wanted: fn(Int) -> Bool) -> u64 {
  require count <= max_players
  claim every player in 0..64 {
    has(result, player) == (player < count and is_wanted(player))
  }

  var players: u64 = 0
  for player in 0..count {
    invariant every other in 0..64 { has(players, other) == (other < player and is_wanted(other)) }

    if is_wanted(player) { players |= only(player) }
  }

  players
}

type Search {
  starters: u64,         // who could take the text first
  receivers: List<u64>,  // whom each player could hand the text to
  senders: List<u64>,    // whom each could get it from
  order: List<Int> = [],
  best: List<Int> = [],

  // A position is who is left and who has the text. How it came about makes no difference.
  tried: Set<(u64, Int)> = Set(),
}
  claim @receivers.size == @senders.size and @senders.size <= max_players
  claim is_route(@order, @starters, @receivers) and is_route(@best, @starters, @receivers)

// The order begins with one of `starters`, keeps to the links, and repeats nobody.
spec fn is_route(order: [Int], starters: u64, receivers: [u64]) -> Bool {
  (every i in 0..order.size { 0 <= order[i] < receivers.size })
    and (every i in 0..order.size, j in 0..i { order[j] != order[i] })
    and (if order.size > 0 { has(starters, order[0]) })
    and (every i in 1..order.size { has(receivers[order[i - 1]], order[i]) })
}

// Tries each way of continuing `order`, given who is left and who could take the text now.
fn Search.extend(edit self, left: u64, eligible: u64) {
  proved require every player in @order { not has(left, player) }
  proved require eligible == if @order.last() is some(last) { @receivers[last] } else { @starters }
  claim @starters == old @starters and @receivers == old @receivers and @senders == old @senders
  claim @order == old @order and @best.size >= max(old @best.size, @order.size)
  claim if (old @tried).size == 0 and @best.size == 0 {
    every player in 0..@senders.size { not (has(left, player) and has(eligible, player)) }
  }

  if @order.size > @best.size { @best = @order }
  for done, player in @hardest_first(left, eligible) {
    invariant @starters == old @starters
      and @receivers == old @receivers
      and @senders == old @senders
    invariant @order == old @order and @best.size >= max(old @best.size, @order.size)
    invariant if (old @tried).size == 0 and @best.size == 0 { done == 0 and @tried.size == 0 }

    if @best.size == @senders.size or @tried.size >= max_positions { return }
    rest = left & ~only(player)
    if not @tried.add((rest, player)) { continue }
    @order.push(player)

    // allow(may-not-terminate): each call has one player fewer left, so it goes at most 60 deep.
    @extend(rest, copy @receivers[player])
    _ = @order.pop()
  }
}

// Those with the fewest other chances go first. The sort is stable, so a tie goes to the longest
// wait.
fn Search.hardest_first(self, left: u64, eligible: u64) -> List<Int> {
  claim every player: Int {
    result.has(player) == (player < @senders.size and has(left, player) and has(eligible, player))
  }

  var players = List<Int>()
  for player in 0..@senders.size {
    if (left & eligible & only(player)) != 0 { players.push(player) }
  }

  players.sort_by(player => (@senders[player] & left).count_ones())
  players
}
