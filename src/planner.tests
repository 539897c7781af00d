import random

expect longest_order(0, _ => true, (_, _) => true).is_empty()
expect longest_order(3, _ => false, (_, _) => true).is_empty()

test "if anyone can follow anyone, players go in the order that they signed up" {
  expect longest_order(4, _ => true, (_, _) => true) == [0, 1, 2, 3]
}

test "a player whose language nobody else can take goes last" {
  expect longest_order(3, _ => true, (from, _) => from != 0) == [1, 2, 0]
}

test "a player who can't follow anyone else goes first" {
  expect longest_order(3, _ => true, (_, to) => to != 2) == [2, 0, 1]
}

test "a full queue in which half share a family is all placed" {
  is_romance = List.filled_by(max_players, player => player >= max_players / 2)
  order =
    longest_order(max_players, _ => true, (from, to) => not (is_romance[from] and is_romance[to]))
  expect order.size == max_players
}

test "a full queue that can't all be placed still gets the longest order" {
  // The 40 Romance players need someone between each two, and only 20 others are there.
  order = longest_order(max_players, _ => true, (from, to) => from < 20 or to < 20)
  expect order.size == 41
}

// Tries every order, with no shortcuts.
fn most_placed(links: [List<Bool>], eligible: [Bool], used: [Int]) -> Int {
  var most = used.size
  for player in 0..links.size {
    if eligible[player] and not used.has(player) {
      most = max(most, most_placed(links, links[player], used + [player]))
    }
  }

  most
}

type Count = Int where 0 <= it <= 8
type Percent = Int where 10 <= it <= 80

test "an order keeps to the links, repeats nobody, and is as long as any" (
  count: Count,
  density: Percent,
  seed: u32,
) {
  var rng = random.new(seed)
  starts = List.filled_by(count, _ => rng.below(100) < density)
  links = List.filled_by(count, _ => List.filled_by(count, _ => rng.below(100) < density))
  order = longest_order(count, player => starts[player], (from, to) => links[from][to])

  expect Set.of(order).size == order.size
  for i, player in order {
    expect if i == 0 { starts[player] } else { links[order[i - 1]][player] }
  }

  expect order.size == most_placed(links, starts, [])
}

// Works out who could be holding the text once each set of players has had it.
fn most_placed_by_sets(links: [List<Bool>], starts: [Bool]) -> Int {
  var holders = List.filled(1 << starts.size, List<Int>()), most = 0
  for set in 0..holders.size {
    for player in 0..starts.size {
      if (set >> player) % 2 == 0 { continue }
      earlier = set - (1 << player)
      if if earlier == 0 { starts[player] } else { holders[earlier].any(it => links[it][player]) } {
        holders[set].push(player)
        most = max(most, Int(u64(set).count_ones()))
      }
    }
  }

  most
}

type LargerCount = Int where 9 <= it <= 12

test "the order is still as long as any for up to 12 players" (
  count: LargerCount,
  density: Percent,
  seed: u32,
) {
  var rng = random.new(seed)
  starts = List.filled_by(count, _ => rng.below(100) < density)
  links = List.filled_by(count, _ => List.filled_by(count, _ => rng.below(200) < density))
  order = longest_order(count, player => starts[player], (from, to) => links[from][to])
  expect order.size == most_placed_by_sets(links, starts)
}
