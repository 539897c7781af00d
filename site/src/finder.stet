// Finds every one of many spellings in a text, in one pass, by Aho and Corasick's method.
// extra/multi_search can take a kilobyte for each byte of them, which is too much for a word list.

// `index` says which spelling it is.
pub data Match { end: Size, index: Size }

// Each beginning of a spelling has a node. The empty one's is the root.
const root = 0

data Node {
  depth: Size = 0,
  index: Size? = none,    // of the spelling that it is, if any
  fallback: Size = root,  // its longest ending that's a node too
  shorter: Size = root,   // its longest ending that's a whole spelling
}

pub type Finder { nodes: List<Node> = [Node {}], children: Map<(Size, Char), Size> = Map() }

// The spellings have to differ. An empty one is never found.
pub fn Finder.new(spellings: [Text]) -> Finder {
  var finder = Finder {}
  for index, spelling in spellings { finder.add(spelling, index) }

  // A node's links come from those of shallower ones.
  edges = finder.children.map((edge, node) => (edge, node))
  for ((parent, letter), node) in edges.sorted_by(it => finder.nodes[it.1].depth) {
    if parent == root { continue }
    fallback = finder.step(finder.nodes[parent].fallback, letter)
    finder.nodes[node].fallback = fallback
    finder.nodes[node].shorter = finder.longest_spelling(fallback)
  }

  finder
}

fn Finder.add(edit self, spelling: Str, index: Size) {
  var node: Size = root
  for letter in spelling.chars {
    depth = @nodes[node].depth + 1
    node = @children.get_or_insert((node, letter), @nodes.size)
    if node == @nodes.size { @nodes.push(Node { depth }) }
  }

  @nodes[node].index = index
}

fn Finder.step(self, from: Size, letter: Char) -> Size {
  var node = from
  loop {
    if @children.get((node, letter)) is some(child) { return child }
    if node == root { return root }
    node = @nodes[node].fallback
  }
}

fn Finder.longest_spelling(self, node: Size) -> Size {
  if @nodes[node].index is none { @nodes[node].shorter } else { node }
}

// Returns the matches that start at each letter, with the shortest first.
pub fn Finder.matches_in(self, letters: [Char]) -> List<List<Match>> {
  var matches = List.filled(letters.size, List<Match>()), node: Size = root
  for at, letter in letters {
    node = @step(node, letter)
    var found = @longest_spelling(node)
    while found != root and @nodes[found].index is some(index) {
      matches[at + 1 - @nodes[found].depth].push(Match { end: at + 1, index })
      found = @nodes[found].shorter
    }
  }

  matches
}
