// Finds new targets for the links that a move has sent astray.
import ./file_tree { Id, Tree }
import ./linux { leads_to, look_up, max_links }
import ./linux_steps
import ./resolver { destination }
import ./routes { Piece, Route }

part repairs_proofs

// Returns `moved` with its links repaired.
pub fn repair(before: Tree, moved: Tree) -> Tree {
  proved require keeps_kinds(before, moved)
  claim has_none_astray(before, result)
  claim differ_only_in_targets(moved, result)
  claim are_modest(before, moved, result)

  // Such repairs are always found. The only recursion is the resolver's, which 40 links bound.
  claim never panics except ["deep recursion"]
  claim terminates

  repair_only(before, moved, Set.of(before.links()))
}

// Repairs any of these links that need it, and goes round any other link that's astray.
pub fn repair_only(before: Tree, moved: Tree, links: Set<Id>) -> Tree {
  proved require can_repair(before, moved, links)
  claim every link in links { arrives(before, result, link) }
  claim differ_only_in_targets(moved, result) and keeps_others(moved, result, links)
  claim are_modest(before, moved, result)
  claim never panics except ["deep recursion"]
  claim terminates

  // A link is repaired after those that it goes through, which often leaves nothing to do for it.
  var tree = moved
  for link in simplest_first(before) {
    invariant is_repairing(before, moved, links, tree)

    if links.has(link) and is_astray(before, tree, link) {
      tree.retarget(link, faithful_target(before, tree, links, link))
    }
  }

  straighten(before, moved, links, edit tree)
  if drop_needless(before, moved, links, edit tree) {
    while drop_needless(before, moved, links, edit tree) {
      decreases repair_count(moved, tree)
    }

    // A link with its old target back may take more hops, and so put another over the limit.
    straighten(before, moved, links, edit tree)
  }

  tree
}

// A target that goes through other links can still fail, as when it's one link over the limit. So
// each link that's still astray gets a path that crosses none.
fn straighten(before: Tree, moved: Tree, links: Set<Id>, edit tree: Tree) {
  proved require is_repairing(before, moved, links, tree)
  claim is_repairing(before, moved, links, tree)
  claim every link in links { arrives(before, tree, link) }
  claim never panics except ["deep recursion"]

  spec var unsettled: [Id] = before.links()
  while links.keys().first_where(link => is_astray(before, tree, link)) is some(link) {
    invariant every id in 0..before.entries.size {
      unsettled.has(id) or is_settled(before, moved, tree, id)
    }

    decreases unsettled.size

    goal = find_goal(before, moved, link) else panic("a link that's astray used to lead somewhere")
    proof settled_link_arrives(before, moved, tree, link)
    tree.retarget(link, Route(spell_like(before, moved, link, goal)))
    spec unsettled = unsettled.filter(id => id != link)
  }
}

// A repair can bring back a link that has already had its own. This gives each such link its old
// target again, and returns whether there were any.
fn drop_needless(before: Tree, moved: Tree, links: Set<Id>, edit tree: Tree) -> Bool {
  proved require is_repairing(before, moved, links, tree)
  claim is_repairing(before, moved, links, tree)
  claim if result {
    repair_count(moved, tree) < repair_count(moved, old tree)
  } else {
    identical(tree, old tree)
  }

  claim never panics except ["deep recursion"]

  var has_dropped = false
  for link in links {
    invariant is_repairing(before, moved, links, tree)

    if not moved.has(link) or tree.target(link) == moved.target(link) { continue }
    spec with_repair = tree
    new_target = copy tree.target(link)
    tree.retarget(link, moved.target(link))
    if destination(tree, link) is some(end) and end == find_goal(before, moved, link) {
      has_dropped = true
      proof has_one_fewer(moved, with_repair, tree, link, moved.entries.size)
    } else {
      tree.retarget(link, new_target)
      prove identical(tree, with_repair)
    }
  }

  has_dropped
}

pub fn is_astray(before: Tree, tree: Tree, link: Id) -> Bool {
  claim result == (goal_of(before, tree, link) is some(goal) and leads_to(tree, link) != goal)

  find_goal(before, tree, link) is some(goal) and destination(tree, link) != goal
}

// Where a link should lead after a move: where it did, or to the folder that this was merged into.
// It's none if the link didn't work, or has been dropped.
pub spec fn goal_of(before: Tree, moved: Tree, link: Id) -> Id? {
  if moved.has(link) { moved.successor(try leads_to(before, link)) } else { none }
}

pub fn find_goal(before: Tree, moved: Tree, link: Id) -> Id? {
  claim result == goal_of(before, moved, link)

  if moved.has(link) { moved.successor(try destination(before, link)) } else { none }
}

// Every link that led somewhere before the move leads to that very entry, repaired or not.
pub spec fn has_none_astray(before: Tree, tree: Tree) -> Bool {
  every link in 0..before.entries.size { arrives(before, tree, link) }
}

pub spec fn arrives(before: Tree, tree: Tree, link: Id) -> Bool {
  goal_of(before, tree, link) is none or leads_to(tree, link) == goal_of(before, tree, link)
}

// Each link that has been given another target reaches the very entry that it did before the move.
pub spec fn new_targets_arrive(before: Tree, tree: Tree) -> Bool {
  tree.entries.size >= before.entries.size and every link, entry in before.entries {
    tree.entries[link].kind == entry.kind
      or leads_to(before, link) is some(end) and leads_to(tree, link) == tree.successor(end)
  }
}

pub spec fn differ_only_in_targets(moved: Tree, tree: Tree) -> Bool {
  tree.entries.size == moved.entries.size and every id, entry in moved.entries {
    if moved.is_link(id) {
      tree.is_link(id) and tree.parent(id) == entry.folder and tree.name(id) == entry.name
    } else {
      tree.entries[id] == entry
    }
  }
}

pub spec fn keeps_others(moved: Tree, tree: Tree, links: Set<Id>) -> Bool {
  tree.entries.size == moved.entries.size
    and every id, entry in moved.entries { links.has(id) or tree.entries[id] == entry }
}

pub spec fn can_repair(before: Tree, moved: Tree, links: Set<Id>) -> Bool {
  has_successors(before, moved) and every link in links {
    before.is_link(link) and moved.has(link) == moved.is_link(link)
  }
}

pub spec fn keeps_kinds(before: Tree, moved: Tree) -> Bool {
  has_successors(before, moved)
    and every id, entry in before.entries { moved.entries[id].kind == entry.kind }
}

// Each entry is still there, or else has an heir, which is a link only if the entry was.
pub spec fn has_successors(before: Tree, tree: Tree) -> Bool {
  tree.entries.size >= before.entries.size and every id in 0..before.entries.size {
    heir = tree.successor(id)
    if before.has(id) {
      tree.has(heir) and (before.is_link(id) or not tree.is_link(heir))
    }
  }
}

// Only a link that used to work gets a new target, so one that was already broken is left alone.
// The new target is absolute just if the old one was.
pub spec fn are_modest(before: Tree, moved: Tree, tree: Tree) -> Bool {
  tree.entries.size == moved.entries.size and every link, entry in moved.entries {
    tree.entries[link] == entry
      or leads_to(before, link) is not none
        and tree.is_link(link)
        and is_written_like(before.target(link), tree.target(link).text)
  }
}

pub spec fn is_written_like(target: Route, text: [u8]) -> Bool {
  text.starts_with("/") == target.is_absolute() and (target.pieces.is_empty() or text != "")
}

fn simplest_first(tree: Tree) -> List<Id> {
  counted = tree.links().map(link => (resolver.resolve_link(tree, link).links_met, link))
  counted.sorted().map(((_, link)) => link)
}

// A target that still goes through the links that the old one named, wherever it can. Those are
// there for a reason: a repair that skipped `current -> 2.4` would stay behind at the next upgrade.
fn faithful_target(before: Tree, tree: Tree, links: Set<Id>, link: Id) -> Route {
  proved require before.is_link(link) and tree.has(link) and has_successors(before, tree)
  claim is_written_like(before.target(link), result.text)
  claim never panics except ["deep recursion"]

  var text = "", reached: Id? = none
  for index, stop in usable_stops(before, tree, links, link) {
    invariant if reached is some(folder) { before.has(folder) }
    invariant if index == 0 {
      text == "" and reached is none
    } else {
      text != "" and is_written_like(before.target(link), text)
    }

    // What a merge has removed is replaced by its heir.
    next = tree.successor(stop)
    if reached is some(end) and tree.successor(end) == next { continue }
    if reached is some(folder) and goes_on_from(before, tree, folder, stop) {
      text.add("/{tree.path_from(tree.successor(folder), next)}")
    } else {
      text = spell_like(before, tree, link, next)
    }

    reached = destination(before, stop)
  }

  Route(text)
}

// A new target climbs out of the folder that a link leads to only as the old one did.
fn goes_on_from(before: Tree, tree: Tree, folder: Id, stop: Id) -> Bool {
  (from, to) = (tree.successor(folder), tree.successor(stop))
  tree.holds(from, to)
    or before.is_folder(folder)
      and tree.is_folder(from)
      and tree.path_from(from, to) == before.path_from(folder, stop)
}

// A link that's astray, and isn't among those being repaired, is no use as a stop. The stops ahead
// of it still are, if they lead to a folder that holds the place where it led.
fn usable_stops(before: Tree, tree: Tree, links: Set<Id>, link: Id) -> List<Id> {
  require before.is_link(link)
  claim every stop in result { before.has(stop) }
  claim before.target(link).pieces.is_empty() or not result.is_empty()

  all = stops(before, link)
  var usable = List<Id>()
  for index, stop in all {
    heir = tree.successor(stop)
    if not links.has(heir)
        and is_astray(before, tree, heir)
        and destination(before, stop) is some(end) {
      if usable.last() is some(last)
          and destination(before, last) is some(folder)
          and not before.holds(folder, end) {
        usable.clear()
      }

      if index == all.size - 1 { usable.push(end) }
    } else {
      usable.push(stop)
    }
  }

  usable
}

// The links that a link's target names on its way, and then whatever it names at its end.
fn stops(tree: Tree, link: Id) -> List<Id> {
  require tree.is_link(link)
  claim every stop in result { tree.has(stop) }
  claim tree.target(link).pieces.is_empty() or not result.is_empty()

  proof linux_steps.enters_its_target(tree, link)
  own_steps = resolver.resolve_link(tree, link).steps
    .filter(step => step.open.size == 1 and step.action is not :finish(_))
  var found = List<Id>()
  for index, step in own_steps {
    if step.action is :follow or index == own_steps.size - 1 { found.push(step.at) }
  }

  found
}

// A path from a link to an entry, which is absolute only if the link's old target was.
fn spell_like(before: Tree, tree: Tree, link: Id, entry: Id) -> Text {
  require before.is_link(link) and tree.has(link) and tree.has(entry)
  claim result != "" and is_written_like(before.target(link), result)
  claim tree.goes_straight(tree.parent(link), result, entry)

  if before.target(link).is_absolute() {
    tree.path(entry)
  } else {
    tree.path_from(tree.parent(link), entry)
  }
}
