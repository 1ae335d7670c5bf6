// Why the paths that a tree writes lead where they should.
part of file_tree

// The entry that's this many levels below the root, on the way to `id`.
spec fn ancestor(tree: Tree, id: Id, depth: Int) -> Id {
  require tree.has(id) and 0 <= depth <= tree.lineages[id].size

  if depth == 0 { root } else { tree.lineages[id][depth - 1] }
}

proof fn is_held_by_ancestor(tree: Tree, id: Id, depth: Int) {
  require tree.has(id) and 0 <= depth < tree.lineages[id].size

  spec step = tree.lineages[id][depth]
  claim step != root and tree.has(step) and tree.entries[step].folder == ancestor(tree, id, depth)

  decreases tree.lineages[id].size

  if depth < tree.lineages[id].size - 1 {
    is_held_by_ancestor(tree, tree.entries[id].folder, depth)
  }
}

proof fn has_real_ancestors(tree: Tree, id: Id) {
  require tree.has(id)
  claim every depth, step in tree.lineages[id] { 0 < step < tree.entries.size } by {
    is_held_by_ancestor(tree, id, depth)
  }
}

spec fn are_names_below(tree: Tree, id: Id, depth: Int, words: [Text]) -> Bool {
  tree.has(id)
    and depth >= 0
    and depth + words.size == tree.lineages[id].size
    and every index, word in words {
      step = tree.lineages[id][depth + index]
      0 < step < tree.entries.size and word == tree.entries[step].name
    }
}

spec fn pieces_in(words: [Text]) -> [Piece] { words.flat_map(word => meaning(word)) }

proof fn goes_down(tree: Tree, id: Id, depth: Int, words: [Text], allowance: Size) {
  require are_names_below(tree, id, depth, words)

  spec top = ancestor(tree, id, depth)
  claim tree.has(top)
    and look_up(tree, top, pieces_in(words), allowance)
      == if words.is_empty() { :found(id, allowance) } else { enter(tree, id, allowance) }

  decreases words.size

  if words.size > 0 {
    is_held_by_ancestor(tree, id, depth)
    prove pieces_in(words) == [Piece.name(words[0])] + pieces_in(words[1..])
    goes_down(tree, id, depth + 1, words[1..], allowance)
  }
}

proof fn goes_up(tree: Tree, folder: Id, depth: Int, levels: Int, words: [Text], allowance: Size) {
  require tree.is_folder(folder) and 0 <= levels <= depth <= tree.lineages[folder].size
  require tree.is_folder(ancestor(tree, folder, depth))
  require levels <= words.size and every index in 0..levels { words[index] == ".." }

  spec top = ancestor(tree, folder, depth - levels)
  claim tree.is_folder(top)
    and look_up(tree, ancestor(tree, folder, depth), pieces_in(words), allowance)
      == look_up(tree, top, pieces_in(words[levels..]), allowance)

  decreases levels

  if levels > 0 {
    is_held_by_ancestor(tree, folder, depth - 1)
    prove pieces_in(words) == [Piece.up] + pieces_in(words[1..])
    goes_up(tree, folder, depth - 1, levels - 1, words[1..], allowance)
  }
}

proof fn comes_from_root(tree: Tree, id: Id, words: [Text]) {
  require are_names_below(tree, id, 0, words)
  claim tree.goes_straight(root, "/" + words.join("/"), id)

  routes.reads_back(words)
  prove every allowance: Size {
    look_up(tree, root, [Piece.root] + pieces_in(words), allowance) == enter(tree, id, allowance)
  } by {
    goes_down(tree, id, 0, words, allowance)
  }
}

// The words go up from a folder to an ancestor that it shares with `id`, and then down to `id`.
spec fn is_way(tree: Tree, folder: Id, id: Id, shared: Int, words: [Text]) -> Bool {
  if not tree.is_folder(folder) { return false }
  levels = tree.lineages[folder].size - shared
  0 <= levels <= words.size
    and every index in 0..levels { words[index] == ".." }
    and are_names_below(tree, id, shared, words[levels..])
    and ancestor(tree, folder, shared) == ancestor(tree, id, shared)
}

proof fn goes_up_and_down(tree: Tree, folder: Id, id: Id, shared: Int, words: [Text]) {
  require is_way(tree, folder, id, shared, words)

  spec depth = tree.lineages[folder].size
  spec levels = depth - shared
  spec path = if words.is_empty() { "." } else { words.join("/") }
  claim not path.is_empty() and not path.starts_with("/") and tree.goes_straight(folder, path, id)

  prove every index in levels..words.size {
    words[index] == words[levels..][index - levels] and is_name(words[index])
  }

  routes.reads_back(words)
  prove pieces_of(".") == [Piece.here]
  prove every allowance: Size {
    look_up(tree, folder, pieces_in(words), allowance) == enter(tree, id, allowance)
  } by {
    goes_up(tree, folder, depth, levels, words, allowance)
    goes_down(tree, id, shared, words[levels..], allowance)
  }
}

// The way down to a folder, or to its heir, after a merge.
spec fn way_after(tree: Tree, heirs: Map<Id, Id>, folder: Id) -> [Id] {
  decreases tree.depth(folder)

  if folder == root or not tree.has(folder) { return [] }
  if heirs.get(folder) is some(heir) and tree.has(heir) { return tree.lineages[heir] }
  way_after(tree, heirs, tree.entries[folder].folder) + [folder]
}

proof fn way_is_unchanged(tree: Tree, heirs: Map<Id, Id>, id: Id) {
  require tree.has(id) and every other, _ in heirs { tree.has(other) and not tree.holds(other, id) }
  claim way_after(tree, heirs, id) == tree.lineages[id]
  decreases tree.depth(id)

  if id != root { way_is_unchanged(tree, heirs, tree.entries[id].folder) }
}

proof fn way_after_goes_by_parents(tree: Tree, heirs: Map<Id, Id>, folder: Id) {
  require tree.can_merge(heirs) and tree.is_folder(folder)

  spec now = heir_or_self(heirs, folder)
  claim tree.is_folder(now)
    and way_after(tree, heirs, folder)
      == if now == root { [] } else { way_after(tree, heirs, tree.entries[now].folder) + [now] }

  if heirs.has(folder) { way_is_unchanged(tree, heirs, now) }
}
