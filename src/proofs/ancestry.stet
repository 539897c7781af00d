// Lemmas about ancestors.
part of kinship

proof fn is_an_ancestor(languages: Languages, id: Text, generations: Int, elder: Text) {
  require ancestor(languages, id, generations) == elder
  claim descends_from(languages, id, elder)

  prove ancestor(languages, id, Generations { count: generations }.count) == elder
}

// A list that has a language, and the parent of everything in it, has all of its ancestors.
proof fn has_every_ancestor(languages: Languages, line: [Text], id: Text, generations: Int) {
  require line.has(id)
  require every child in line {
    if parent_of(languages, child) is some(parent) { line.has(parent) }
  }

  claim if ancestor(languages, id, generations) is some(elder) { line.has(elder) }

  if generations > 0 { has_every_ancestor(languages, line, id, generations - 1) }
}

proof fn generations_add_up(languages: Languages, id: Text, elder: Text, first: Int, second: Int) {
  require ancestor(languages, id, first) == elder and first >= 0 and second >= 0
  claim ancestor(languages, id, first + second) == ancestor(languages, elder, second)

  if second > 0 { generations_add_up(languages, id, elder, first, second - 1) }
}

// An ancestor's ancestor is an ancestor.
proof fn descent_carries_on(languages: Languages, id: Text, middle: Text, elder: Text) {
  claim if descends_from(languages, id, middle) and descends_from(languages, middle, elder) {
    descends_from(languages, id, elder)
  }

  prove every first: Generations, second: Generations {
    if ancestor(languages, id, first.count) == middle
        and ancestor(languages, middle, second.count) == elder {
      descends_from(languages, id, elder)
    }
  } by {
    generations_add_up(languages, id, middle, max(first.count, 0), max(second.count, 0))
    is_an_ancestor(languages, id, max(first.count, 0) + max(second.count, 0), elder)
  }
}

proof fn parents_are_ancestors(languages: Languages, id: Text, child: Text) {
  claim if descends_from(languages, id, child) and parent_of(languages, child) is some(parent) {
    descends_from(languages, id, parent)
  }

  parent = parent_of(languages, child) else return
  is_an_ancestor(languages, child, 1, parent)
  descent_carries_on(languages, id, child, parent)
}

proof fn all_descend_from_the_last(languages: Languages, line: [Text]) {
  require line.size > 0 and every i in 1..line.size { parent_of(languages, line[i - 1]) == line[i] }
  claim every id in line { descends_from(languages, id, line[line.size - 1]) }

  last = line[line.size - 1]
  is_an_ancestor(languages, last, 0, last)
  if line.size == 1 { return }
  all_descend_from_the_last(languages, line[..line.size - 1])
  prove every id in line[..line.size - 1] { descends_from(languages, id, last) } by {
    parents_are_ancestors(languages, id, line[line.size - 2])
  }
}

proof fn nothing_is_above_a_root(languages: Languages, root: Text, generations: Int) {
  require parent_of(languages, root) is none
  claim generations <= 0 or ancestor(languages, root, generations) is none

  if generations > 1 { nothing_is_above_a_root(languages, root, generations - 1) }
}

proof fn a_root_has_no_other_ancestor(languages: Languages, root: Text, elder: Text) {
  require parent_of(languages, root) is none
  claim if descends_from(languages, root, elder) { elder == root }

  prove every up: Generations { up.count <= 0 or ancestor(languages, root, up.count) is none } by {
    nothing_is_above_a_root(languages, root, up.count)
  }
}

proof fn an_ancestor_has_the_same_root(languages: Languages, id: Text, elder: Text, root: Text) {
  require descends_from(languages, id, elder) and is_root_of(languages, id, root)
  claim is_root_of(languages, elder, root)

  prove every to_elder: Generations, to_root: Generations {
    if ancestor(languages, id, to_elder.count) == elder
        and ancestor(languages, id, to_root.count) == root {
      descends_from(languages, elder, root)
    }
  } by {
    near = max(to_elder.count, 0)
    far = max(to_root.count, 0)
    if near <= far {
      generations_add_up(languages, id, elder, near, far - near)
      is_an_ancestor(languages, elder, far - near, root)
    } else {
      generations_add_up(languages, id, root, far, near - far)
      nothing_is_above_a_root(languages, root, near - far)
    }
  }
}

proof fn a_root_is_inherited(languages: Languages, id: Text, elder: Text) {
  require is_below(languages, id, elder) and has_a_root(languages, elder)
  claim has_a_root(languages, id)

  parent = parent_of(languages, id) else return
  is_an_ancestor(languages, id, 1, parent)
  descent_carries_on(languages, id, parent, elder)
  prove every root: Text {
    if is_root_of(languages, elder, root) { is_root_of(languages, id, root) }
  } by {
    descent_carries_on(languages, id, elder, root)
  }
}

// Going round a loop and then up to the root would end above the root.
proof fn a_root_rules_out_a_loop(languages: Languages, id: Text) {
  require has_a_root(languages, id)
  claim not is_below(languages, id, id)

  parent = parent_of(languages, id) else return
  prove every round: Generations, up: Generations, root: Text {
    not (ancestor(languages, parent, round.count) == id
      and ancestor(languages, id, up.count) == root
      and parent_of(languages, root) is none)
  } by {
    (around, above) = (1 + max(round.count, 0), max(up.count, 0))
    generations_add_up(languages, id, parent, 1, around - 1)
    generations_add_up(languages, id, id, around, above)
    generations_add_up(languages, id, root, above, around)
    nothing_is_above_a_root(languages, root, around)
  }
}

// Only `moved` has a new parent, which didn't descend from it.
spec fn is_a_safe_move(before: Languages, after: Languages, moved: Text) -> Bool {
  (every id: Text { id == moved or parent_of(after, id) == parent_of(before, id) })
    and (if parent_of(after, moved) is some(parent) { not descends_from(before, parent, moved) })
}

// After a move, an ancestor is either an old one, or is reached through the new parent.
proof fn ancestors_after_a_move(
  before: Languages,
  after: Languages,
  moved: Text,
  id: Text,
  generations: Int,
) {
  require is_a_safe_move(before, after, moved)
  claim if ancestor(after, id, generations) is some(elder) {
    descends_from(before, id, elder)
      or (descends_from(before, id, moved)
        and parent_of(after, moved) is some(parent)
        and descends_from(before, parent, elder))
  }

  is_an_ancestor(before, id, 0, id)
  if generations <= 0 { return }
  ancestors_after_a_move(before, after, moved, id, generations - 1)
  child = ancestor(after, id, generations - 1) else return
  parents_are_ancestors(before, id, child)
  parent = parent_of(after, moved) else return
  is_an_ancestor(before, parent, 0, parent)
  parents_are_ancestors(before, parent, child)
}

pub proof fn a_safe_move_makes_no_loop(before: Languages, after: Languages, moved: Text) {
  claim if has_no_loop(before) and is_a_safe_move(before, after, moved) { has_no_loop(after) }

  if not has_no_loop(before) or not is_a_safe_move(before, after, moved) { return }
  prove every id: Text, generations: Generations {
    if parent_of(after, id) is some(parent) { ancestor(after, parent, generations.count) != id }
  } by {
    if parent_of(after, id) is some(parent) {
      ancestors_after_a_move(before, after, moved, parent, generations.count)
      if parent_of(after, moved) is some(new_parent) {
        parents_are_ancestors(before, new_parent, id)
        descent_carries_on(before, new_parent, parent, moved)
      }
    }
  }
}
