// Why the rules of a merge lose nothing: they pair the two sides' entries one to one, and the two
// sides have no entry in common.
part of merges

proof fn sides_are_apart(tree: Tree, source: Id, destination: Id, ours: Id, theirs: Id) {
  require is_allowed(tree, source, destination)
  require counterpart(tree, source, destination, ours) == theirs
  claim tree.has(ours) and tree.holds(source, ours) and ours != root
  claim tree.has(theirs) and tree.holds(destination, theirs)
  claim ruling(tree, source, ours, theirs) == :conflict or not tree.holds(source, theirs)
  claim ours == source or tree.depth(theirs) > tree.depth(destination)
  decreases tree.depth(ours)

  if ours != source {
    (folder, into) = (tree.entries[ours].folder, tree.entries[theirs].folder)
    sides_are_apart(tree, source, destination, folder, into)
    file_tree.holds_goes_by_parents(tree, source, theirs)
  }
}

proof fn pairs_one_to_one(
  tree: Tree,
  source: Id,
  destination: Id,
  ours: Id,
  other: Id,
  theirs: Id,
) {
  require is_allowed(tree, source, destination)
  require counterpart(tree, source, destination, ours) == theirs
  require counterpart(tree, source, destination, other) == theirs
  claim ours == other
  decreases tree.depth(ours)

  sides_are_apart(tree, source, destination, ours, theirs)
  sides_are_apart(tree, source, destination, other, theirs)
  if ours != source and other != source {
    (first, second) = (tree.entries[ours].folder, tree.entries[other].folder)
    pairs_one_to_one(tree, source, destination, first, second, tree.entries[theirs].folder)
  }
}

// An entry gives way to at most one other, which stays.
proof fn has_one_heir(tree: Tree, source: Id, destination: Id, id: Id, heir: Id, other: Id) {
  require is_allowed(tree, source, destination) and gives_way(tree, source, destination, id, heir)
  claim if gives_way(tree, source, destination, id, other) { other == heir }
  claim not gives_way(tree, source, destination, heir, other)

  // Each entry is on just one side, and has just one partner on the other.
  prove every ours: Id {
    if counterpart(tree, source, destination, ours) is some(theirs) {
      tree.has(ours)
        and tree.holds(source, ours)
        and tree.has(theirs)
        and (ruling(tree, source, ours, theirs) == :conflict or not tree.holds(source, theirs))
        and if counterpart(tree, source, destination, other) == theirs { ours == other }
    }
  } by {
    theirs = counterpart(tree, source, destination, ours) else ours
    sides_are_apart(tree, source, destination, ours, theirs)
    if counterpart(tree, source, destination, other) == theirs {
      pairs_one_to_one(tree, source, destination, ours, other, theirs)
    }
  }
}

proof fn goes_harmlessly(tree: Tree, merge: Merge, id: Id, heir: Id) {
  require merge.fits(tree) and merge.heirs.get(id) == heir

  spec source = merge.source
  spec destination = merge.destination
  claim id != root and tree.has(id) and tree.has(heir) and not merge.heirs.has(heir)
  claim merge.is_harmless(tree, id, heir)
  claim if tree.is_folder(id) {
    tree.holds(source, id)
      and not tree.holds(source, heir)
      and counterpart(tree, source, destination, id) == heir
      and ruling(tree, source, id, heir) == :merge
  }

  has_one_heir(tree, source, destination, id, heir, merge.heirs.get(heir) else heir)
  is_ours = counterpart(tree, source, destination, id) == heir
    and ruling(tree, source, id, heir) is :merge | :drop_ours
  (ours, theirs) = if is_ours { (id, heir) } else { (heir, id) }
  sides_are_apart(tree, source, destination, ours, theirs)
  if ours != source {
    (folder, into) = (tree.entries[ours].folder, tree.entries[theirs].folder)
    has_one_heir(tree, source, destination, folder, into, merge.heirs.get(into) else into)
  }
}

// If an entry would land where another is, one of the two goes, and the other isn't the source.
proof fn lands_on_nothing(tree: Tree, merge: Merge, ours: Id, theirs: Id) {
  require merge.fits(tree)
    and tree.has(ours)
    and tree.has(theirs)
    and ours != root
    and theirs != root
  require merge.heirs.get(tree.entries[ours].folder) == tree.entries[theirs].folder
  require tree.entries[ours].name == tree.entries[theirs].name
  claim (merge.heirs.has(ours) or merge.heirs.has(theirs)) and theirs != merge.source

  (source, destination) = (merge.source, merge.destination)
  (folder, into) = (tree.entries[ours].folder, tree.entries[theirs].folder)
  goes_harmlessly(tree, merge, folder, into)
  prove ours != source
  prove counterpart(tree, source, destination, ours) == theirs
  prove not is_conflict(tree, source, destination, ours, theirs)
  prove gives_way(tree, source, destination, ours, theirs)
    or gives_way(tree, source, destination, theirs, ours)
}

proof fn never_collide(tree: Tree, merge: Merge, first: Id, second: Id) {
  require merge.fits(tree) and 0 < second < first < tree.entries.size
  claim not tree.collide(merge.heirs, first, second)

  if tree.collide(merge.heirs, first, second) {
    (one, other) = (tree.entries[first].folder, tree.entries[second].folder)
    match (merge.heirs.get(one), merge.heirs.get(other)) {
      (some(into), some(_)) => {
        goes_harmlessly(tree, merge, one, into)
        pairs_one_to_one(tree, merge.source, merge.destination, one, other, into)
      }
      (some(_), none) => lands_on_nothing(tree, merge, first, second)
      (none, some(_)) => lands_on_nothing(tree, merge, second, first)
      (none, none) => {}
    }
  }
}

proof fn can_be_made(tree: Tree, merge: Merge) {
  require merge.fits(tree)

  spec heirs = merge.heirs
  claim heirs.get(merge.source) == merge.destination
  claim every id, heir in heirs { merge.is_harmless(tree, id, heir) }
  claim tree.can_merge(heirs)

  prove every id, heir in heirs {
    id != root
      and tree.has(id)
      and tree.has(heir)
      and not heirs.has(heir)
      and merge.is_harmless(tree, id, heir)
      and if tree.is_folder(id) {
        tree.holds(merge.source, id) and not tree.holds(merge.source, heir)
      }
  } by {
    goes_harmlessly(tree, merge, id, heir)
  }

  prove every first in 1..tree.entries.size {
    every second in 1..first { not tree.collide(heirs, first, second) }
  } by {
    never_collide(tree, merge, first, second)
  }
}

proof fn frees_the_name(tree: Tree, merge: Merge, merged: Tree) {
  require merge.fits(tree) and merged.entries.size == tree.entries.size
  require merged.has_merged(tree, merge.heirs)

  spec was = tree.entries[merge.source]
  claim merged.is_folder(was.folder) and merged.child(was.folder, was.name) is none

  can_be_made(tree, merge)
  if merge.heirs.get(was.folder) is some(heir) { goes_harmlessly(tree, merge, was.folder, heir) }
  if merged.child(was.folder, was.name) is some(id) {
    prove tree.has(id) and id != root and not merge.heirs.has(id)
    if merge.heirs.has(tree.entries[id].folder) { lands_on_nothing(tree, merge, id, merge.source) }
  }
}
