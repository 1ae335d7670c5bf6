// The warning for a link to something unlisted. What a listing lacks may still be on the real disk,
// as when it's in another package. So a move may harm a link that seems broken, if it changes where
// that link looks.
part of preview

// Whether the card says to check its link by hand. One that starts working is spared that if it
// finds something just where it always looked.
pub fn Preview.warns_of_unlisted(self, effect: Effect) -> Bool {
  if effect.fate != :revived { return @seeks_elsewhere(effect.link) }
  was = @unlisted_goal(@before, effect.link) else return false
  not (@looks_for(@moved, effect.link, was) and @looks_for(@ticked(), effect.link, was))
}

fn Preview.seeks_elsewhere(self, link: Id) -> Bool {
  was = @unlisted_goal(@before, link) else return false
  @unlisted_goal(@moved, link) != was or @unlisted_goal(@ticked(), link) != was
}

// The path that a link is after when it meets a name that isn't listed.
fn Preview.unlisted_goal(self, tree: Tree, link: Id) -> List<Piece>? {
  trail = resolve_link(tree, link)
  :missing(folder, _) = trail.outcome else return none
  @path_ahead(tree, link, trail.steps, folder)
}

// Whether a link is ever after this path, and whether or not it finds something there.
fn Preview.looks_for(self, tree: Tree, link: Id, goal: List<Piece>) -> Bool {
  steps = resolve_link(tree, link).steps
  for index in 1..steps.size {
    if steps[index].action is not :walk(:name(_)) | :follow { continue }
    if @path_ahead(tree, link, steps[..index], tree.parent(steps[index].at)) == goal { return true }
  }

  @unlisted_goal(tree, link) == goal
}

// The path that a link is after once these steps have brought it to this folder. The folder is
// spelled as it is after the move, so that the answers for different trees can be compared.
fn Preview.path_ahead(self, tree: Tree, link: Id, steps: [Step], folder: Id) -> List<Piece> {
  waiting = progress.after(tree, [Piece.name(tree.name(link))], steps).waiting
  Route(@moved.path(@moved.successor(folder))).pieces + waiting.map(item => item.piece)
}
