// Why the search for repairs ends: a link that's been given a straight path never needs another.
part of repairs

spec fn is_repairing(before: Tree, moved: Tree, links: Set<Id>, tree: Tree) -> Bool {
  can_repair(before, moved, links)
    and differ_only_in_targets(moved, tree)
    and keeps_others(moved, tree, links)
    and are_modest(before, moved, tree)
}

spec fn repair_count(moved: Tree, tree: Tree) -> Int {
  repairs_below(moved, tree, moved.entries.size)
}

spec fn repairs_below(moved: Tree, tree: Tree, end: Int) -> Int {
  claim result >= 0

  if end <= 0 { return 0 }
  repairs_below(moved, tree, end - 1)
    + if tree.entries.get(end - 1) == moved.entries.get(end - 1) { 0 } else { 1 }
}

proof fn has_one_fewer(moved: Tree, tree: Tree, without: Tree, link: Id, end: Size) {
  require moved.has(link) and tree.has(link) and tree.entries[link] != moved.entries[link]
  require without.entries == tree.entries.with_item_at(link, moved.entries[link])
  claim repairs_below(moved, tree, end)
    == repairs_below(moved, without, end) + if link < end { 1 } else { 0 }

  if end > 0 { has_one_fewer(moved, tree, without, link, end - 1) }
}

spec fn is_settled(before: Tree, moved: Tree, tree: Tree, link: Id) -> Bool {
  goal = goal_of(before, moved, link) else return true
  tree.is_link(link)
    and moved.goes_straight(tree.entries[link].folder, tree.target(link).text, goal)
}

proof fn settled_link_arrives(before: Tree, moved: Tree, tree: Tree, link: Id) {
  require has_successors(before, moved) and differ_only_in_targets(moved, tree)
  claim if is_settled(before, moved, tree, link) and goal_of(before, moved, link) is some(goal) {
    leads_to(tree, link) == goal
  }

  if is_settled(before, moved, tree, link) and goal_of(before, moved, link) is some(goal) {
    straight_link_arrives(moved, tree, link, goal)
  }
}

pub proof fn straight_link_arrives(moved: Tree, tree: Tree, link: Id, goal: Id) {
  require differ_only_in_targets(moved, tree) and tree.is_link(link) and not moved.is_link(goal)
  require moved.goes_straight(tree.entries[link].folder, tree.target(link).text, goal)
  claim leads_to(tree, link) == goal

  (folder, pieces) = (tree.entries[link].folder, tree.target(link).pieces)
  ignores_targets(moved, tree, folder, pieces, goal, max_links - 1)
}

// A path that arrives with no allowance crosses no link, so no target matters to it.
proof fn ignores_targets(
  moved: Tree,
  tree: Tree,
  at: Id,
  pieces: [Piece],
  goal: Id,
  allowance: Size,
) {
  require differ_only_in_targets(moved, tree) and moved.has(at)
  require look_up(moved, at, pieces, 0) == :found(goal, 0)
  claim look_up(tree, at, pieces, allowance) == :found(goal, allowance)
  decreases pieces.size

  if pieces.size > 0 and linux_steps.named_by(moved, at, pieces[0]) is some(next) {
    prove linux_steps.named_by(tree, at, pieces[0]) == next
    ignores_targets(moved, tree, next, pieces[1..], goal, allowance)
  }
}
