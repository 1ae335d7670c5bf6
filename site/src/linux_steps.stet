// The steps that Linux takes on the way to `linux.look_up`'s answer. None of this runs either. It's
// the definition that a trail's steps are proved against.
import ./file_tree { Id, Tree, root }
import ./linux { leads_to, look_up, max_links, read_link }
import ./resolver { Step }
import ./routes { Piece }

pub spec fn of_path(tree: Tree, at: Id, pieces: [Piece], allowance: Int, open: [Id]) -> [Step] {
  require tree.has(at) and 0 <= allowance <= max_links - open.size
  claim every step in result { is_real(tree, step) }
  claim pieces.is_empty() or starts_inside(result, open)
  claim if not tree.is_link(at) and look_up(tree, at, pieces, allowance) is :found(_, _) {
    gets_through(tree, result)
  }

  decreases (allowance, pieces.size + 2)

  piece = pieces.first() else return []
  first = of_piece(tree, at, piece, allowance, open)
  :found(next, left) = look_up(tree, at, [piece], allowance) else return first
  first + of_path(tree, next, pieces[1..], left, open)
}

pub spec fn of_piece(tree: Tree, at: Id, piece: Piece, allowance: Int, open: [Id]) -> [Step] {
  require tree.has(at) and 0 <= allowance <= max_links - open.size
  claim every step in result { is_real(tree, step) }
  claim starts_inside(result, open)
  claim if look_up(tree, at, [piece], allowance) is :found(_, _) { gets_through(tree, result) }
  decreases (allowance, 1)

  next = named_by(tree, at, piece) else return [Step { action: :stop(piece), at, open }]
  if tree.is_link(next) { return of_link(tree, next, allowance, open) }
  [Step { action: :walk(piece), at: next, open, climbs_out: piece is :up and at == root }]
}

pub spec fn of_link(tree: Tree, link: Id, allowance: Int, open: [Id]) -> [Step] {
  require tree.is_link(link) and 0 <= allowance <= max_links - open.size
  claim every step in result { is_real(tree, step) }
  claim starts_inside(result, open) and result[0].at == link
  claim if read_link(tree, link, allowance) is :found(_, _) { gets_through(tree, result) }
  decreases (allowance, 0)

  entry = tree.entries[link]
  if allowance == 0 {
    return [Step { action: :stop(:name(entry.name)), at: link, open }]
  }

  steps = [Step { action: :follow, at: link, open }]
    + of_path(tree, entry.folder, tree.target(link).pieces, allowance - 1, open + [link])
  :found(end, _) = read_link(tree, link, allowance) else return steps
  steps + [Step { action: :finish(link), at: end, open }]
}

pub spec fn named_by(tree: Tree, at: Id, piece: Piece) -> Id? {
  if not tree.is_folder(at) { return none }
  match piece {
    :root => root
    :here => at
    :up => tree.entries[at].folder
    :name(name) => tree.child(at, name)
  }
}

pub spec fn is_real(tree: Tree, step: Step) -> Bool {
  tree.has(step.at) and (step.action is not :follow or tree.is_link(step.at))
}

pub spec fn starts_inside(steps: [Step], open: [Id]) -> Bool {
  steps.size > 0 and steps[0].open == open and steps[0].action is not :finish(_)
}

pub spec fn gets_through(tree: Tree, steps: [Step]) -> Bool {
  every step in steps {
    step.action is not :stop(_) and (step.action is :follow) == tree.is_link(step.at)
  }
}

// Linux goes round a loop until its allowance runs out. A trail stops where it first comes round.
pub spec fn up_to_loop(tree: Tree, steps: [Step]) -> [Step] {
  index = steps.find_where(step => comes_round(tree, step)) else return steps
  last = steps[index]
  steps[..index] + [Step { ..last, action: :stop(:name(tree.entries[last.at].name)) }]
}

pub spec fn has_loop(tree: Tree, steps: [Step]) -> Bool {
  steps.any(step => comes_round(tree, step))
}

pub spec fn comes_round(tree: Tree, step: Step) -> Bool {
  tree.is_link(step.at) and step.open.has(step.at)
}

pub spec fn trail_of(tree: Tree, link: Id) -> [Step] {
  if tree.is_link(link) { up_to_loop(tree, of_link(tree, link, max_links, [])) } else { [] }
}

pub spec fn climbs_out(tree: Tree, link: Id) -> Bool {
  any step in trail_of(tree, link) { step.climbs_out }
}

pub proof fn enters_its_target(tree: Tree, link: Id) {
  require tree.is_link(link)

  spec steps = trail_of(tree, link)
  claim every step in steps { is_real(tree, step) }
  claim tree.target(link).pieces.is_empty()
    or steps.size > 1 and steps[1].open == [link] and steps[1].action is not :finish(_)
}

pub spec fn is_kept(tree: Tree, other: Tree, id: Id) -> Bool {
  tree.has(id) and other.has(id) and other.entries[id] == tree.entries[id]
}

// The steps leave out nothing that matters. Whatever is done to the rest of a tree, a working link
// goes on working, so long as the entries on its trail are kept, and the folder that it starts in.
pub proof fn needs_only_its_steps(tree: Tree, other: Tree, link: Id) {
  require leads_to(tree, link) is not none
  require every step in of_link(tree, link, max_links, []) { is_kept(tree, other, step.at) }

  spec entry = tree.entries[link]

  require tree.target(link).is_absolute() or is_kept(tree, other, entry.folder)

  claim leads_to(other, link) == leads_to(tree, link)

  link_is_unchanged(tree, other, link, max_links, [])
}

proof fn link_is_unchanged(tree: Tree, other: Tree, link: Id, allowance: Int, open: [Id]) {
  require tree.is_link(link) and 0 <= allowance <= max_links - open.size
  require read_link(tree, link, allowance) is :found(_, _)
  require every step in of_link(tree, link, allowance, open) { is_kept(tree, other, step.at) }
  require tree.target(link).is_absolute() or is_kept(tree, other, tree.entries[link].folder)
  claim other.is_link(link)
    and read_link(other, link, allowance) == read_link(tree, link, allowance)
  claim read_link(tree, link, allowance) is :found(end, _) and is_kept(tree, other, end)
  decreases (allowance, 0)

  (folder, pieces) = (tree.entries[link].folder, tree.target(link).pieces)
  path_is_unchanged(tree, other, folder, pieces, allowance - 1, open + [link])
}

proof fn path_is_unchanged(
  tree: Tree,
  other: Tree,
  at: Id,
  pieces: [Piece],
  allowance: Int,
  open: [Id],
) {
  require tree.has(at) and 0 <= allowance <= max_links - open.size
  require look_up(tree, at, pieces, allowance) is :found(_, _)
  require every step in of_path(tree, at, pieces, allowance, open) { is_kept(tree, other, step.at) }
  require is_kept(tree, other, at) or other.is_folder(at) and pieces.first() is some(:root)
  claim look_up(other, at, pieces, allowance) == look_up(tree, at, pieces, allowance)
  decreases (allowance, pieces.size + 1)

  piece = pieces.first() else return
  named = named_by(tree, at, piece) else return
  prove every step in of_piece(tree, at, piece, allowance, open) { is_kept(tree, other, step.at) }
  prove of_piece(tree, at, piece, allowance, open)[0].at == named
  prove is_kept(tree, other, named) and named_by(other, at, piece) == named
  if tree.is_link(named) { link_is_unchanged(tree, other, named, allowance, open) }
  :found(next, left) = look_up(tree, at, [piece], allowance) else return
  path_is_unchanged(tree, other, next, pieces[1..], left, open)
}
