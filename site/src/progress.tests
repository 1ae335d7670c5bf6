import ./helpers { tangled_tree }
import ./routes { Route }

test "playing a trail back meets its pieces in order, and ends where it does" (seed: u64) {
  tree = tangled_tree(seed)
  for link in tree.links() {
    pieces = Route(tree.path(link)).pieces
    trail = resolver.resolve(tree, pieces)
    for index, step in trail.steps {
      now = after(tree, pieces, trail.steps[..index])
      if step.action is :walk(piece) | :stop(piece) { expect now.waiting[0].piece == piece }
      if step.action is :follow { expect now.at == tree.parent(step.at) }
    }

    end = after(tree, pieces, trail.steps)
    expect trail.outcome.destination() == if end.waiting.is_empty() { some(end.at) } else { none }
  }
}
