// Which languages are related. A language counts as one of its own ancestors.
part proofs/ancestry

import ./state { Languages }

pub spec fn parent_of(languages: Languages, id: Text) -> Text? {
  languages.contents().get(id)?.parent_id
}

// What the claims mean by an ancestor: the language that is so many generations above `id`.
spec fn ancestor(languages: Languages, id: Text, generations: Int) -> Text? {
  if generations <= 0 { return id }
  parent_of(languages, try ancestor(languages, id, generations - 1))
}

// This count has no limit, unlike a plain number's.
spec data Generations { count: Int }

pub spec fn descends_from(languages: Languages, id: Text, elder: Text) -> Bool {
  opaque

  any generations: Generations { ancestor(languages, id, generations.count) == elder }
}

// No language is its own parent, grandparent and so on.
pub spec fn has_no_loop(languages: Languages) -> Bool {
  every id: Text {
    if parent_of(languages, id) is some(parent_id) { not descends_from(languages, parent_id, id) }
  }
}

pub spec fn are_related(languages: Languages, first: Text, second: Text) -> Bool {
  any elder: Text {
    descends_from(languages, first, elder) and descends_from(languages, second, elder)
  }
}

// Returns `id`, its parent, that one's parent and so on. It would end even if they formed a loop.
pub fn lineage(languages: Languages, id: Text) -> List<Text> {
  claim result.first() == id
  claim every elder: Text { result.has(elder) == descends_from(languages, id, elder) }
  claim if has_no_loop(languages) { parent_of(languages, result[result.size - 1]) is none }

  var line: List<Text> = [id]
  var seen = Set.of(line)
  while languages.get(line[line.size - 1])?.parent_id is some(parent_id) {
    invariant line.first() == id
    invariant every i in 0..line.size { ancestor(languages, id, i) == line[i] }
    invariant every i in 1..line.size { parent_of(languages, line[i - 1]) == line[i] }

    invariant every other: Text { seen.has(other) == line.has(other) }

    if not seen.add(parent_id) { break }
    line.push(parent_id)
  }

  prove every generations: Generations {
    if ancestor(languages, id, generations.count) is some(elder) { line.has(elder) }
  } by {
    has_every_ancestor(languages, line, id, generations.count)
  }

  prove every i in 0..line.size { descends_from(languages, id, line[i]) } by {
    is_an_ancestor(languages, id, i, line[i])
  }

  proof all_descend_from_the_last(languages, line)
  line
}

// `root` is an ancestor of `id` that has no parent.
pub spec fn is_root_of(languages: Languages, id: Text, root: Text) -> Bool {
  descends_from(languages, id, root) and parent_of(languages, root) is none
}

// The suggested order compares families, which comes to the same as looking for a shared ancestor.
pub proof fn relatives_share_a_root(languages: Languages, id: Text, root: Text, other: Text) {
  require is_root_of(languages, id, root)
  claim are_related(languages, other, id) == is_root_of(languages, other, root)

  prove every elder: Text {
    if descends_from(languages, other, elder) and descends_from(languages, id, elder) {
      descends_from(languages, other, root)
    }
  } by {
    an_ancestor_has_the_same_root(languages, id, elder, root)
    descent_carries_on(languages, other, elder, root)
  }
}

// Returns the oldest ancestor, which stands for the whole family.
pub fn family(languages: Languages, id: Text) -> Text {
  claim if has_no_loop(languages) { is_root_of(languages, id, result) }
  claim if has_no_loop(languages) {
    every root: Text {
      if is_root_of(languages, id, root) { root == result }
    }
  }

  oldest = lineage(languages, id).last() else panic("a lineage has the language itself")
  prove every root: Text {
    if has_no_loop(languages) and is_root_of(languages, id, root) { root == oldest }
  } by {
    an_ancestor_has_the_same_root(languages, id, oldest, root)
    a_root_has_no_other_ancestor(languages, oldest, root)
  }

  oldest
}

// Maps each ancestor of any of `ids` to one of them that descends from it. However many of them
// share an ancestor, it's visited once.
pub fn ancestry(languages: Languages, ids: [Text]) -> Map<Text, Text> {
  claim traces_back(result, languages, ids)
  claim every id in ids, elder: Text {
    if descends_from(languages, id, elder) { result.has(elder) }
  }

  var found = Map<Text, Text>()
  for done, id in ids {
    invariant traces_back(found, languages, ids) and has_parents(found, languages, none)
    invariant every earlier in ids[..done] { found.has(earlier) }

    var next: Text? = id
    proof is_an_ancestor(languages, id, 0, id)
    while copy next is some(elder) and not found.has(elder) {
      invariant traces_back(found, languages, ids) and has_parents(found, languages, next)
      invariant every earlier in ids[..done] { found.has(earlier) }
      invariant found.has(id) or next == id
      invariant if next is some(it) { descends_from(languages, id, it) }

      proof parents_are_ancestors(languages, id, elder)
      found[elder] = id
      next = languages.get(elder)?.parent_id
    }
  }

  prove every id in ids, generations: Generations {
    if ancestor(languages, id, generations.count) is some(elder) { found.has(elder) }
  } by {
    has_every_ancestor(languages, found.keys(), id, generations.count)
  }

  found
}

spec fn traces_back(found: Map<Text, Text>, languages: Languages, ids: [Text]) -> Bool {
  every elder, id in found { ids.has(id) and descends_from(languages, id, elder) }
}

// The parent of each language is there too, unless it's the next to be added.
spec fn has_parents(found: Map<Text, Text>, languages: Languages, next: Text?) -> Bool {
  every child, _ in found {
    if parent_of(languages, child) is some(parent) { found.has(parent) or parent == next }
  }
}

spec fn has_a_root(languages: Languages, id: Text) -> Bool {
  any root: Text { is_root_of(languages, id, root) }
}

// Follows each language up to a root, or to one that's already known to have a root.
pub fn is_free_of_loops(languages: Languages) -> Bool {
  claim result == has_no_loop(languages)

  var rooted = Set<Text>()
  ids = languages.all().keys()
  for done, id in ids {
    invariant every it in rooted { has_a_root(languages, it) }
    invariant every earlier in ids[..done] { rooted.has(earlier) }

    var top = id, below = Set<Text>()
    while not rooted.has(top) and languages.get(top)?.parent_id is some(parent_id) {
      invariant top == id or below.has(id)
      invariant every it in below { is_below(languages, it, top) }

      if not below.add(top) { return false }
      proof is_an_ancestor(languages, parent_id, 0, parent_id)
      prove every it in below { is_below(languages, it, parent_id) } by {
        if parent_of(languages, it) is some(parent) {
          parents_are_ancestors(languages, parent, top)
        }
      }

      top = parent_id
    }

    proof is_an_ancestor(languages, top, 0, top)
    prove has_a_root(languages, top)
    prove every it in below { has_a_root(languages, it) } by {
      a_root_is_inherited(languages, it, top)
    }

    for it in below {
      invariant every other in rooted { has_a_root(languages, other) }
      invariant every earlier in ids[..done] { rooted.has(earlier) }
      invariant top == id or rooted.has(id) or _rest.has(id)

      _ = rooted.add(it)
    }

    _ = rooted.add(top)
  }

  prove every id in ids { not is_below(languages, id, id) } by {
    a_root_rules_out_a_loop(languages, id)
  }

  true
}

// `elder` is the parent of `id`, its grandparent and so on.
spec fn is_below(languages: Languages, id: Text, elder: Text) -> Bool {
  parent_of(languages, id) is some(parent_id) and descends_from(languages, parent_id, elder)
}
