// Why the search for repairs ends: a link that's been given a straight path never needs another.
part of repairs

spec fn is_settled(before: Tree, moved: Tree, tree: Tree, link: Id) -> Bool {
  goal = leads_to(before, link) else return true
  tree.is_link(link)
    and moved.goes_straight(tree.entries[link].folder, tree.target(link).text, goal)
}

proof fn settled_link_arrives(before: Tree, moved: Tree, tree: Tree, link: Id) {
  require keeps_kinds(before, moved) and differ_only_in_targets(moved, tree)
  claim if is_settled(before, moved, tree, link) and leads_to(before, link) is some(goal) {
    leads_to(tree, link) == goal
  }

  if is_settled(before, moved, tree, link) and leads_to(before, link) is some(goal) {
    (folder, pieces) = (tree.entries[link].folder, tree.target(link).pieces)
    prove look_up(moved, folder, pieces, 0) == :found(goal, 0)
    ignores_targets(moved, tree, folder, pieces, goal, max_links - 1)
  }
}

// A path that arrives with no allowance crosses no link, so no target matters to it.
proof fn ignores_targets(
  moved: Tree,
  tree: Tree,
  at: Id,
  pieces: [Piece],
  goal: Id,
  allowance: Size,
) {
  require differ_only_in_targets(moved, tree) and moved.has(at)
  require look_up(moved, at, pieces, 0) == :found(goal, 0)
  claim look_up(tree, at, pieces, allowance) == :found(goal, allowance)
  decreases pieces.size

  if pieces.size > 0 and linux_steps.named_by(moved, at, pieces[0]) is some(next) {
    prove linux_steps.named_by(tree, at, pieces[0]) == next
    ignores_targets(moved, tree, next, pieces[1..], goal, allowance)
  }
}
