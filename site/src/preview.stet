// A move that has been tried, and the trees that it would leave. What those mean for each link is
// in the parts.
import ./file_tree { Id, Tree }
import ./linux { leads_to }
import ./linux_steps { climbs_out, is_kept, trail_of }
import ./merges { Merge }
import ./moves { Move }
import ./progress
import ./repairs { find_goal, goal_of }
import ./resolver { Step, destination, resolve_link }
import ./routes { Piece, Route }

part preview_repairs, preview_labels, preview_climbing, preview_unlisted

pub type Change = move(Move) | merge(Merge)

pub fn Change.source(self) -> Id {
  match self {
    :move(move) => move.entry
    :merge(merge) => merge.source
  }
}

pub spec fn Change.fits(self, tree: Tree) -> Bool {
  match self {
    :move(move) => move.fits(tree)
    :merge(merge) => merge.fits(tree)
  }
}

pub spec fn Change.gives(self, before: Tree, leaves_link: Bool, moved: Tree) -> Bool {
  match self {
    :move(move) => move.gives(before, leaves_link, moved)
    :merge(merge) => merge.gives(before, leaves_link, moved)
  }
}

// `moved` has none of the repairs, `repaired` has them all, and `ticked()` has the ticked ones,
// which go round the skipped. A large tree is slow to copy, so that last one is only stored if
// something is skipped.
pub type Preview {
  pub readonly change: Change,
  pub readonly leaves_link: Bool,
  pub readonly skipped: List<Id>,
  pub readonly before: Tree,
  pub readonly moved: Tree,
  pub readonly repaired: Tree,
  pub readonly stored_ticked: Tree?,
}
  claim @change.fits(@before) and @change.gives(@before, @leaves_link, @moved)
  claim repairs.keeps_kinds(@before, @moved)
  // With the repairs, every link that led somewhere before the move leads to that very entry, or to
  // the folder that it was merged into, unless a merge drops the link.
  claim every link in 0..@before.entries.size {
    if leads_to(@before, link) is some(end) and @moved.has(link) {
      leads_to(@repaired, link) == @moved.successor(end)
    }
  }
  claim repairs.differ_only_in_targets(@moved, @repaired)
  claim repairs.are_modest(@before, @moved, @repaired)
  claim if @stored_ticked is some(tree) {
    is_ticked_tree(@before, @moved, @repaired, @skipped, tree)
  }
  claim (@stored_ticked is none) == @skipped.is_empty()
  // Whatever is skipped, each repair that's made reaches the entry that its link did.
  claim if @stored_ticked is some(tree) { repairs.new_targets_arrive(@before, tree) }

pub fn Preview.new(before: Tree, change: Change, leaves_link: Bool, skipped: [Id] = []) -> Preview {
  proved require change.fits(before)
  claim identical(result.before, before)
    and identical(result.change, change)
    and result.leaves_link == leaves_link
    and result.skipped == skipped
  claim result.moved.entries.size >= before.entries.size
  claim every id, entry in before.entries { result.moved.entries[id].kind == entry.kind }
  claim never panics except ["deep recursion"]
  claim terminates

  // Only a merge removes anything, so after any other move each entry is its own successor.
  claim if change is :move(_) {
    every id in 0..before.entries.size { result.moved.entries[id].heir == before.entries[id].heir }
  }

  moved = match change {
    :move(move) => move.apply(before, leaves_link)
    :merge(merge) => merge.apply(before, leaves_link)
  }

  repaired = repairs.repair(before, moved)
  stored_ticked = if skipped.is_empty() {
    none
  } else {
    some(ticked_tree(before, moved, repaired, skipped))
  }

  Preview { change, leaves_link, skipped, before, moved, repaired, stored_ticked }
}

fn ticked_tree(before: Tree, moved: Tree, repaired: Tree, skipped: [Id]) -> Tree {
  proved require repairs.keeps_kinds(before, moved)
  proved require repairs.differ_only_in_targets(moved, repaired)
    and repairs.are_modest(before, moved, repaired)
  claim is_ticked_tree(before, moved, repaired, skipped, result)
  claim never panics except ["deep recursion"]

  var tree = repaired
  for index, link in skipped {
    invariant tree.entries.size == moved.entries.size and every id, entry in tree.entries {
      entry == if skipped[..index].has(id) { moved.entries[id] } else { repaired.entries[id] }
    }

    if moved.is_link(link) { tree.retarget(link, moved.target(link)) }
  }

  ticked_links = Set.of(moved.links().filter(link => tree.target(link) != moved.target(link)))
  prove every id, entry in moved.entries {
    ticked_links.has(id) == (not skipped.has(id) and repaired.entries[id] != entry)
  }

  ticked = repairs.repair_only(before, tree, ticked_links)
  prove every link in ticked_links {
    goal_of(before, moved, link) is some(goal) and goal_of(before, ticked, link) == goal
  }

  ticked
}

// Each link whose repair is ticked reaches what it did, and stays relative or absolute. All else is
// as the move alone leaves it, whether it's a skipped link or one that has no repair.
pub spec fn is_ticked_tree(
  before: Tree,
  moved: Tree,
  repaired: Tree,
  skipped: [Id],
  ticked: Tree,
) -> Bool {
  repairs.differ_only_in_targets(moved, ticked)
    and repairs.are_modest(before, moved, ticked)
    and repaired.entries.size == moved.entries.size
    and every id, entry in moved.entries {
      if skipped.has(id) or repaired.entries[id] == entry {
        ticked.entries[id] == entry
      } else {
        goal_of(before, moved, id) is some(goal) and leads_to(ticked, id) == goal
      }
    }
}

// The moved tree, with the repairs that are ticked.
pub fn Preview.ticked(self) -> read Tree {
  claim is_ticked_tree(@before, @moved, @repaired, @skipped, result)

  if @stored_ticked is some(tree) { tree } else { @repaired }
}

// The tree that the move leaves, if it's made with the ticked repairs or else with none.
pub fn Preview.after(self, with_repairs: Bool) -> read Tree {
  claim if with_repairs { is_ticked_tree(@before, @moved, @repaired, @skipped, result) }
  claim if with_repairs and @skipped.is_empty() { identical(result, @repaired) }
  claim if not with_repairs { identical(result, @moved) }

  if with_repairs { @ticked() } else { @moved }
}

// The same tree, without the time that a copy would take.
pub fn Preview.into_after(take self, with_repairs: Bool) -> Tree {
  claim identical(result, old @after(with_repairs))

  Preview { moved, repaired, stored_ticked, .. } = take self
  if with_repairs { stored_ticked else repaired } else { moved }
}

// What was moved, or else the folder that it was merged into.
pub fn Preview.arrival(self) -> Id { @moved.successor(@change.source()) }

pub fn Preview.is_dropped(self, link: Id) -> Bool { @before.is_link(link) and not @moved.has(link) }

// With the repairs, a dropped link's name in the destination leads where that link did.
pub proof fn dropped_name_leads_on(preview: Preview, link: Id) {
  require preview.is_dropped(link)

  spec was = preview.before.entries[link]
  spec tree = preview.repaired
  claim tree.child(preview.moved.successor(was.folder), was.name) is some(taker)
    and leads_to(preview.before, link) is some(end)
    and (if tree.is_link(taker) { leads_to(tree, taker) } else { taker })
      == preview.moved.successor(end)

  prove preview.change is :merge(_)
  :merge(merge) = preview.change else return
  heir = preview.moved.successor(link)
  prove merge.is_harmless(preview.before, link, heir) and preview.moved.has(heir)
}

pub fn Preview.link_left_behind(self) -> Id? {
  spec source = @change.source()
  claim (result is not none) == @leaves_link
  claim if result is some(link) {
    moves.is_left_behind(@before, source, @moved, link, @arrival())
  }

  // It ends at what was moved, whichever repairs are made, unless that's a link and so leads on.
  claim if result is some(link) and not @before.is_link(source) {
    leads_to(@moved, link) == @arrival()
      and leads_to(@repaired, link) == @arrival()
      and leads_to(@ticked(), link) == @arrival()
  }

  spec last = @moved.entries.size - 1
  prove if @leaves_link {
    moves.is_left_behind(@before, source, @moved, last, @arrival())
  } by {
    cases @change
  }

  prove if @leaves_link and not @before.is_link(source) {
    leads_to(@moved, last) == @arrival()
      and leads_to(@repaired, last) == @arrival()
      and leads_to(@ticked(), last) == @arrival()
  } by {
    repairs.straight_link_arrives(@moved, @moved, last, @arrival())
    repairs.straight_link_arrives(@moved, @repaired, last, @arrival())
    repairs.straight_link_arrives(@moved, @ticked(), last, @arrival())
  }

  if @leaves_link { @moved.entries.size - 1 } else { none }
}
