// Finds new targets for the links that a move has sent astray.
import ./file_tree { Id, Tree }
import ./linux { leads_to }
import ./resolver { destination }
import ./routes { Route }

// Returns `moved` with its links repaired.
pub fn repair(before: Tree, moved: Tree) -> Tree {
  // Every link that led somewhere before the move leads to that very entry, repaired or not.
  claim every link in 0..before.entries.size { not is_astray(before, result, link) }
  claim differ_only_in_targets(moved, result)

  // A link is repaired after those that it goes through, which often leaves nothing to do for it.
  var tree = moved
  for link in simplest_first(before) {
    if is_astray(before, tree, link) { tree.retarget(link, faithful_target(before, tree, link)) }
  }

  // A target that goes through other links can still fail, as when it's one link over the limit.
  while before.links().first_where(link => is_astray(before, tree, link)) is some(link) {
    goal = destination(before, link) else panic("a link that's astray used to lead somewhere")
    tree.retarget(link, Route(spell_like(before, tree, link, goal)))
    if is_astray(before, tree, link) { panic("a path that crosses no link always arrives") }
  }

  tree
}

fn is_astray(before: Tree, tree: Tree, link: Id) -> Bool {
  claim result == (leads_to(before, link) is some(goal) and leads_to(tree, link) != goal)

  destination(before, link) is some(goal) and destination(tree, link) != goal
}

pub spec fn differ_only_in_targets(moved: Tree, tree: Tree) -> Bool {
  tree.entries.size == moved.entries.size and every id, entry in moved.entries {
    if moved.is_link(id) {
      tree.is_link(id) and tree.parent(id) == entry.folder and tree.name(id) == entry.name
    } else {
      tree.entries[id] == entry
    }
  }
}

fn simplest_first(tree: Tree) -> List<Id> {
  counted = tree.links().map(link => (resolver.resolve_link(tree, link).links_met, link))
  counted.sorted().map(((_, link)) => link)
}

// A target that still goes through the links that the old one named, wherever it can. Those are
// there for a reason: a repair that skipped `current -> 2.4` would stay behind at the next upgrade.
fn faithful_target(before: Tree, tree: Tree, link: Id) -> Route {
  var text = "", reached: Id? = none
  for stop in stops(before, link) {
    if reached == stop { continue }
    if reached is some(folder) and tree.holds(folder, stop) {
      text.add("/{tree.path_from(folder, stop)}")
    } else {
      text = spell_like(before, tree, link, stop)
    }

    reached = destination(before, stop)
  }

  Route(text)
}

// The links that a link's target names on its way, and then whatever it names at its end.
fn stops(tree: Tree, link: Id) -> List<Id> {
  own_steps = resolver.resolve_link(tree, link).steps
    .filter(step => step.open.size == 1 and step.action is not :finish(_))
  var found = List<Id>()
  for index, step in own_steps {
    if step.action is :follow or index == own_steps.size - 1 { found.push(step.at) }
  }

  found
}

// A path from a link to an entry, which is absolute only if the link's old target was.
fn spell_like(before: Tree, tree: Tree, link: Id, entry: Id) -> Text {
  if before.target(link).is_absolute() {
    tree.path(entry)
  } else {
    tree.path_from(tree.parent(link), entry)
  }
}
