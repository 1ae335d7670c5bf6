// The steps that Linux takes on the way to `linux.look_up`'s answer. None of this runs either. It's
// the definition that a trail's steps are proved against.
import ./file_tree { Id, Tree, root }
import ./linux { leads_to, look_up, max_links, read_link }
import ./resolver { Step }
import ./routes { Piece }

pub spec fn of_path(tree: Tree, at: Id, pieces: [Piece], allowance: Int, open: [Id]) -> [Step] {
  require tree.has(at) and 0 <= allowance <= max_links - open.size
  claim every step in result { tree.has(step.at) }
  claim pieces.is_empty() or starts_inside(result, open)
  decreases (allowance, pieces.size + 2)

  piece = pieces.first() else return []
  first = of_piece(tree, at, piece, allowance, open)
  :found(next, left) = look_up(tree, at, [piece], allowance) else return first
  first + of_path(tree, next, pieces[1..], left, open)
}

pub spec fn of_piece(tree: Tree, at: Id, piece: Piece, allowance: Int, open: [Id]) -> [Step] {
  require tree.has(at) and 0 <= allowance <= max_links - open.size
  claim every step in result { tree.has(step.at) }
  claim starts_inside(result, open)
  decreases (allowance, 1)

  next = named_by(tree, at, piece) else return [Step { action: :stop(piece), at, open }]
  if tree.is_link(next) { return of_link(tree, next, allowance, open) }
  [Step { action: :walk(piece), at: next, open }]
}

pub spec fn of_link(tree: Tree, link: Id, allowance: Int, open: [Id]) -> [Step] {
  require tree.is_link(link) and 0 <= allowance <= max_links - open.size
  claim every step in result { tree.has(step.at) }
  claim starts_inside(result, open) and result[0].at == link
  decreases (allowance, 0)

  entry = tree.entries[link]
  if allowance == 0 { return [Step { action: :stop(:name(entry.name)), at: link, open }] }
  steps = [Step { action: :follow, at: link, open }]
    + of_path(tree, entry.folder, tree.target(link).pieces, allowance - 1, open + [link])
  :found(end, _) = read_link(tree, link, allowance) else return steps
  steps + [Step { action: :finish(link), at: end, open }]
}

pub spec fn named_by(tree: Tree, at: Id, piece: Piece) -> Id? {
  if not tree.is_folder(at) { return none }
  match piece {
    :root => root
    :here => at
    :up => tree.entries[at].folder
    :name(name) => tree.child(at, name)
  }
}

pub spec fn starts_inside(steps: [Step], open: [Id]) -> Bool {
  steps.size > 0 and steps[0].open == open and steps[0].action is not :finish(_)
}

// Linux goes round a loop until its allowance runs out. A trail stops where it first comes round.
pub spec fn up_to_loop(tree: Tree, steps: [Step]) -> [Step] {
  index = steps.find_where(step => comes_round(tree, step)) else return steps
  last = steps[index]
  steps[..index] + [Step { ..last, action: :stop(:name(tree.entries[last.at].name)) }]
}

pub spec fn comes_round(tree: Tree, step: Step) -> Bool {
  tree.is_link(step.at) and step.open.has(step.at)
}

pub spec fn trail_of(tree: Tree, link: Id) -> [Step] {
  if tree.is_link(link) { up_to_loop(tree, of_link(tree, link, max_links, [])) } else { [] }
}

pub proof fn starts_at_link(tree: Tree, link: Id) {
  require tree.is_link(link)
  spec steps = trail_of(tree, link)
  claim every step in steps { tree.has(step.at) }
  claim tree.target(link).pieces.is_empty() or steps.size > 1 and steps[1].open == [link] and steps[1].action is not :finish(_)

  all = of_link(tree, link, max_links, [])
  inner = of_path(tree, tree.entries[link].folder, tree.target(link).pieces, max_links - 1, [link])
  prove not comes_round(tree, all[0])
  prove inner.is_empty() or all.size > 1 and all[1] == inner[0]
}
