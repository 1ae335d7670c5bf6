// How Linux resolves a path, after the manual page path_resolution(7). None of this runs. It's the
// definition that the resolver is proved against, and it has no idea of a loop: like the kernel,
// it only counts links, and gives up when its allowance runs out.
import ./file_tree { Id, Tree, root }
import ./routes { Piece }

pub const max_links = 40

pub spec type Answer = found(id: Id, allowance: Int) | dead_end | gives_up

pub spec fn look_up(tree: Tree, at: Id, pieces: [Piece], allowance: Int) -> Answer {
  require tree.has(at)
  claim if result is :found(id, left) { tree.has(id) and 0 <= left <= allowance }
  claim if result is :found(id, _) { tree.is_link(at) or not tree.is_link(id) }
  decreases (max(allowance + 1, 0), pieces.size)

  if allowance < 0 { return :gives_up }
  if pieces.is_empty() { return :found(at, allowance) }
  if not tree.is_folder(at) { return :dead_end }

  rest = pieces[1..]
  match pieces[0] {
    :root => look_up(tree, root, rest, allowance)
    :here => look_up(tree, at, rest, allowance)
    :up => look_up(tree, tree.parent(at), rest, allowance)
    :name(name) => {
      child = tree.child(at, name) else return :dead_end
      :link(target) = tree.entries[child].kind else return look_up(tree, child, rest, allowance)
      answer = look_up(tree, at, target.pieces, allowance - 1)
      if answer is :found(id, left) { look_up(tree, id, rest, left) } else { answer }
    }
  }
}

// A link's target is read from the folder that holds the link.
pub spec fn read_link(tree: Tree, link: Id, allowance: Int) -> Answer {
  require tree.is_link(link)

  look_up(tree, tree.entries[link].folder, tree.target(link).pieces, allowance - 1)
}

// The answer for a path that crosses no link on its way to this entry.
pub spec fn enter(tree: Tree, id: Id, allowance: Int) -> Answer {
  if tree.is_link(id) { read_link(tree, id, allowance) } else { :found(id, allowance) }
}

pub spec fn leads_to(tree: Tree, link: Id) -> Id? {
  if not tree.is_link(link) { return none }
  if read_link(tree, link, max_links) is :found(id, _) { id } else { none }
}

pub spec fn folder_at(tree: Tree, pieces: [Piece]) -> Id? {
  :found(id, _) = look_up(tree, root, pieces, max_links) else return none
  if tree.is_folder(id) { id } else { none }
}

// What `lstat` and `rename` take a path for: a link at the very end isn't followed.
pub spec fn entry_at(tree: Tree, pieces: [Piece]) -> Id? {
  some(:name(name)) = pieces.last() else return folder_at(tree, pieces)
  tree.child(try folder_at(tree, pieces[..pieces.size - 1]), name)
}

// A true loop: no allowance is large enough to get to the end of this link.
pub spec fn is_endless(tree: Tree, link: Id) -> Bool {
  tree.is_link(link) and every allowance: Size { read_link(tree, link, allowance) == :gives_up }
}
