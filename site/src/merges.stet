// Reads a merge of one folder into another, and makes it.
import ./file_tree { Id, Tree, heir_or_self, root }
import ./linux { entry_at, folder_at, leads_to }
import ./linux_steps { trail_of }
import ./moves { Conflict, Refusal }
import ./resolver
import ./routes { Route, pieces_of }

part merges_proofs

// `heirs` has each entry that goes, with what takes its place. For a folder that's the one that
// it's merged into, and for a dropped link it's the other entry of that name.
pub data Merge { source: Id, destination: Id, heirs: Map<Id, Id> }

// What's done about a name that both sides have. "Ours" is the source's entry.
pub type Ruling = merge | drop_ours | drop_theirs | conflict

pub spec fn ruling(tree: Tree, source: Id, ours: Id, theirs: Id) -> Ruling {
  if ours == source { return :merge }
  if not tree.has(source) or not tree.has(theirs) or tree.holds(theirs, source) { return :conflict }
  if tree.is_folder(ours) and tree.is_folder(theirs) { return :merge }
  if leads_to(tree, ours) == theirs { return :drop_ours }
  if leads_to(tree, theirs) == ours { return :drop_theirs }
  if leads_to(tree, ours) is none or leads_to(tree, ours) != leads_to(tree, theirs) {
    return :conflict
  }

  if any step in trail_of(tree, theirs) { step.at == ours } { :drop_theirs } else { :drop_ours }
}

// The entry on the destination's side whose name this one would take.
pub spec fn counterpart(tree: Tree, source: Id, destination: Id, id: Id) -> Id? {
  decreases tree.depth(id)

  if id == source { return destination }
  if id == root or not tree.has(id) { return none }
  entry = tree.entries[id]
  into = try counterpart(tree, source, destination, entry.folder)
  if ruling(tree, source, entry.folder, into) != :merge { return none }
  tree.child(into, entry.name)
}

pub spec fn is_allowed(tree: Tree, source: Id, destination: Id) -> Bool {
  tree.is_folder(source) and tree.is_folder(destination) and not tree.holds(source, destination)
}

pub spec fn is_conflict(tree: Tree, source: Id, destination: Id, ours: Id, theirs: Id) -> Bool {
  counterpart(tree, source, destination, ours) == theirs
    and ruling(tree, source, ours, theirs) == :conflict
}

pub spec fn gives_way(tree: Tree, source: Id, destination: Id, id: Id, heir: Id) -> Bool {
  counterpart(tree, source, destination, id) == heir
      and ruling(tree, source, id, heir) is :merge | :drop_ours
    or counterpart(tree, source, destination, heir) == id
      and ruling(tree, source, heir, id) == :drop_theirs
}

// Nothing conflicts, and the entries that go are just those that the rules name.
pub spec fn Merge.fits(self, tree: Tree) -> Bool {
  is_allowed(tree, @source, @destination) and every id: Id {
    every other: Id {
      not is_conflict(tree, @source, @destination, id, other)
        and (@heirs.get(id) == other) == gives_way(tree, @source, @destination, id, other)
    }
  }
}

pub fn read(tree: Tree, from: Str, to: Str) -> Merge fails Refusal {
  claim if succeeds { entry_at(tree, pieces_of(from)) == result.source }
  claim if succeeds {
    folder_at(tree, pieces_of(to)) == result.destination and result.fits(tree)
  }

  // A merge of two such folders is only refused for a conflict.
  claim if moves.read_source(tree, from) returns source
      and folder_at(tree, pieces_of(to)) is some(destination)
      and is_allowed(tree, source, destination) {
    succeeds == every ours: Id {
      every theirs: Id { not is_conflict(tree, source, destination, ours, theirs) }
    }
  }

  source = moves.read_source(tree, from)
  if not tree.is_folder(source) { fail Refusal.source_not_a_folder(source) }
  outcome = resolver.resolve(tree, Route(to).pieces).outcome
  :arrives(destination) = outcome else fail Refusal.no_destination(outcome)
  if not tree.is_folder(destination) { fail Refusal.no_destination(:not_a_folder(destination)) }
  if tree.holds(source, destination) { fail Refusal.merges_into_itself }

  (heirs, conflicts) = settle(tree, source, destination)
  if not conflicts.is_empty() {
    prove is_conflict(tree, source, destination, conflicts[0].ours, conflicts[0].theirs)
    fail Refusal.conflicts(conflicts.sorted_by(conflict => tree.path(conflict.ours)))
  }

  Merge { source, destination, heirs }
}

// Rules on each name that both sides have, and returns the heirs and the conflicts.
fn settle(tree: Tree, source: Id, destination: Id) -> (Map<Id, Id>, List<Conflict>) {
  proved require is_allowed(tree, source, destination)
  claim if result.1.is_empty() { Merge { source, destination, heirs: result.0 }.fits(tree) }
  claim every conflict: Conflict {
    result.1.has(conflict) == is_conflict(tree, source, destination, conflict.ours, conflict.theirs)
  }

  var heirs = Map<Id, Id>(), conflicts = List<Conflict>()
  for ours in 0..tree.entries.size {
    invariant every conflict: Conflict {
      conflicts.has(conflict)
        == (conflict.ours < ours
          and is_conflict(tree, source, destination, conflict.ours, conflict.theirs))
    }

    invariant every id, heir in heirs { gives_way(tree, source, destination, id, heir) }
    invariant every id in 0..ours {
      if counterpart(tree, source, destination, id) is some(other) {
        match ruling(tree, source, id, other) {
          :merge | :drop_ours => heirs.has(id)
          :drop_theirs => heirs.has(other)
          :conflict => not conflicts.is_empty()
        }
      }
    }

    theirs = find_counterpart(tree, source, destination, ours) else continue
    match rule(tree, source, ours, theirs) {
      :merge | :drop_ours => heirs[ours] = theirs
      :drop_theirs => heirs[theirs] = ours
      :conflict => conflicts.push(Conflict { ours, theirs })
    }
  }

  prove every id: Id {
    every heir: Id {
      if gives_way(tree, source, destination, id, heir) { heirs.get(id) == heir }
    }
  } by {
    has_one_heir(tree, source, destination, id, heir, heirs.get(id) else heir)
  }

  (heirs, conflicts)
}

fn find_counterpart(tree: Tree, source: Id, destination: Id, id: Id) -> Id? {
  proved require is_allowed(tree, source, destination)
  claim result == counterpart(tree, source, destination, id)

  if not tree.has(id) { return none }
  var found: Id? = none
  way = tree.lineage(id)
  for depth, step in way {
    invariant found == counterpart(tree, source, destination, way[..depth].last() else root)

    found = if step == source {
      destination
    } else if found is some(into) and rule(tree, source, tree.parent(step), into) == :merge {
      tree.child(into, tree.name(step))
    } else {
      none
    }
  }

  found
}

fn rule(tree: Tree, source: Id, ours: Id, theirs: Id) -> Ruling {
  require tree.has(source) and tree.has(theirs)
  claim result == ruling(tree, source, ours, theirs)

  if ours == source { return :merge }
  if tree.holds(theirs, source) { return :conflict }
  if tree.is_folder(ours) and tree.is_folder(theirs) { return :merge }
  match (resolver.destination(tree, ours), resolver.destination(tree, theirs)) {
    (some(end), _) if end == theirs => :drop_ours
    (_, some(end)) if end == ours => :drop_theirs
    (some(end), some(same)) if end == same => {
      needs_ours = resolver.resolve_link(tree, theirs).steps.any(step => step.at == ours)
      if needs_ours { :drop_theirs } else { :drop_ours }
    }
    else => :conflict
  }
}

// `merged` is `before` with this merge made, and with nothing else done to it.
pub spec fn Merge.gives(self, before: Tree, leaves_link: Bool, merged: Tree) -> Bool {
  size = before.entries.size
  merged.entries.size == size + (if leaves_link { 1 } else { 0 })
    and merged.has_merged(before, @heirs)
    and merged.successor(@source) == @destination
    and @loses_nothing(before, merged)
    and if leaves_link {
      moves.is_left_behind(before, @source, merged, size, @destination)
    }
}

pub spec fn Merge.loses_nothing(self, before: Tree, merged: Tree) -> Bool {
  every id in 0..before.entries.size {
    heir = merged.successor(id)
    if before.has(id) and not merged.has(id) {
      @heirs.get(id) == heir
        and before.has(heir)
        and merged.has(heir)
        and @is_harmless(before, id, heir)
    }
  }
}

// What goes is a folder whose entries go into another, or a link whose name is taken by what it
// led to, or by another link to that.
pub spec fn Merge.is_harmless(self, tree: Tree, id: Id, heir: Id) -> Bool {
  if tree.is_folder(id) { return tree.is_folder(heir) }
  end = leads_to(tree, id) else return false
  if not tree.has(heir) or heir == root { return false }
  (link, other) = (tree.entries[id], tree.entries[heir])
  (heir == end or leads_to(tree, heir) == end)
    and other.name == link.name
    and heir_or_self(@heirs, other.folder) == heir_or_self(@heirs, link.folder)
}

// With `leaves_link`, a link to the destination is put where the source was.
pub fn Merge.apply(self, before: Tree, leaves_link: Bool) -> Tree {
  proved require @fits(before)
  claim @gives(before, leaves_link, result)
  claim never panics

  // The source goes, and nothing does that would be missed.
  claim not result.has(@source) and @loses_nothing(before, result)

  proof can_be_made(before, self)
  var tree = before.merged(@heirs)
  proof frees_the_name(before, self, tree)
  if leaves_link {
    tree.add_link_to(@destination, before.parent(@source), before.name(@source))
  }

  tree
}

// The entries that go into another folder. One that's inside such an entry isn't counted.
pub fn Merge.moved_entries(self, tree: Tree) -> List<Id> {
  claim every id: Id {
    result.has(id) == (tree.has(id) and @heirs.has(tree.entries[id].folder) and not @heirs.has(id))
  }

  @emptied_entries(tree).filter(id => not @heirs.has(id))
}

// All that the merged folders hold on the source's side, in order of path.
pub fn Merge.emptied_entries(self, tree: Tree) -> List<Id> {
  claim every id: Id {
    result.has(id) == (tree.has(id) and @heirs.has(tree.entries[id].folder))
  }

  var found = List<Id>()
  for id, entry in tree.entries {
    if tree.has(id) and @heirs.has(entry.folder) { found.push(id) }
  }

  found.sorted_by(id => tree.path(id))
}

// The source comes first, and each folder is ahead of those that it holds.
pub fn Merge.merged_folders(self, tree: Tree) -> List<Id> {
  claim every id: Id { result.has(id) == (@heirs.has(id) and tree.is_folder(id)) }

  @heirs.keys().filter(id => tree.is_folder(id)).sorted_by(id => tree.path(id))
}

pub fn Merge.dropped_links(self, tree: Tree) -> List<Id> {
  claim every id: Id { result.has(id) == (@heirs.has(id) and tree.is_link(id)) }

  @heirs.keys().filter(id => tree.is_link(id)).sorted_by(id => tree.path(id))
}
