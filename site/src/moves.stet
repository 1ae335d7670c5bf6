// Reads a move as `mv` would, and makes it. Unlike `mv`, it never replaces anything.
import ./file_tree { Id, Tree, root }
import ./linux { entry_at, folder_at }
import ./resolver { Outcome }
import ./routes { Piece, Route, is_name, pieces_of }

// The entry goes into `folder`, by way of any folders that have to be made there first.
pub data Move { entry: Id, folder: Id, new_folders: List<Text> = [], name: Text }

pub type Refusal =
  | no_source(Outcome)
  | slash_after_link(Id)
  | ends_in_dots
  | is_root
  | no_destination(Outcome)
  | into_itself
  | already_there
  | taken(Id)
  | source_not_a_folder(Id)  // The rest are only for a merge.
  | merges_into_itself
  | conflicts(List<Conflict>)

// An entry of a merge's source, and the destination's entry that's in its way.
pub data Conflict { ours: Id, theirs: Id }

// The move replaces nothing, and puts no folder inside itself.
pub spec fn Move.fits(self, tree: Tree) -> Bool {
  @entry != root
    and tree.has(@entry)
    and tree.is_folder(@folder)
    and not tree.holds(@entry, @folder)
    and tree.child(@folder, @new_folders.first() else @name) is none
    and is_name(@name)
    and every name in @new_folders { is_name(name) }
}

// A destination is followed for as far as it leads to folders. The names after that are folders to
// make, apart from one at the very end, which is the entry's new name.
pub spec fn Move.goes_to(self, tree: Tree, to: [Piece]) -> Bool {
  known = known_size(tree, to)
  rest = to[known..]
  tree.has(@entry)
    and folder_at(tree, to[..known]) == @folder
    and rest.all(piece => piece is :name(_) | :here)
    and if rest.last() is some(:name(_)) {
      @new_folders + [@name] == names_in(rest)
    } else {
      @new_folders == names_in(rest) and @name == tree.entries[@entry].name
    }
}

pub spec fn known_size(tree: Tree, to: [Piece]) -> Int {
  claim 0 <= result <= to.size

  if to.is_empty() or folder_at(tree, to) is not none { return to.size }
  known_size(tree, to[..to.size - 1])
}

pub spec fn names_in(pieces: [Piece]) -> [Text] { pieces.flat_map(name_in) }

pub spec fn name_in(piece: Piece) -> [Text] {
  if piece is :name(name) { [name] } else { [] }
}

pub fn read(tree: Tree, from: Str, to: Str) -> Move fails Refusal {
  claim if succeeds { entry_at(tree, pieces_of(from)) == result.entry }
  claim if succeeds { result.fits(tree) and result.goes_to(tree, pieces_of(to)) }
  claim if from != to and read_source(tree, from) returns source {
    succeeds == (of_entry(tree, source, to) returns _)
  }

  entry = read_source(tree, from)
  if from == to and entry != root { fail Refusal.already_there }
  of_entry(tree, entry, to)
}

const slash = ascii_set("/")

// It's the last name that moves. A slash after it asks for a folder, but doesn't follow a link.
pub fn read_source(tree: Tree, from: Str) -> Id fails Refusal {
  claim if succeeds {
    tree.has(result) and entry_at(tree, pieces_of(from)) == result
  }

  named = Route(from.trim_end_chars(slash)).pieces
  if from.ends_with("/") and resolver.locate(tree, named) is :arrives(id) and tree.is_link(id) {
    fail Refusal.slash_after_link(id)
  }

  source = resolver.locate(tree, Route(from).pieces)
  :arrives(entry) = source else fail Refusal.no_source(source)
  if named.last() is some(:here | :up) { fail Refusal.ends_in_dots }
  entry
}

pub fn of_entry(tree: Tree, entry: Id, to: Str) -> Move fails Refusal {
  require tree.has(entry)
  claim if succeeds {
    result.entry == entry and result.fits(tree) and result.goes_to(tree, pieces_of(to))
  }

  // A destination is only refused if no move that fits goes there.
  claim if fails {
    every move: Move {
      not (move.entry == entry and move.fits(tree) and move.goes_to(tree, pieces_of(to)))
    }
  }

  if entry == root { fail Refusal.is_root }

  move = read_destination(tree, entry, Route(to).pieces)
  if tree.holds(entry, move.folder) { fail Refusal.into_itself }
  if tree.child(move.folder, move.new_folders.first() else move.name) is some(other) {
    fail if other == entry { Refusal.already_there } else { Refusal.taken(other) }
  }

  move
}

// An existing folder takes the entry under its own name. Anything else ends with the new name.
fn read_destination(tree: Tree, entry: Id, pieces: [Piece]) -> Move fails Refusal {
  proved require entry != root and tree.has(entry)
  proved require every piece in pieces {
    if piece is :name(name) { is_name(name) }
  }

  claim if succeeds { result.entry == entry and result.goes_to(tree, pieces) }
  claim if succeeds {
    is_name(result.name) and every name in result.new_folders { is_name(name) }
  }

  claim if fails {
    pieces[known_size(tree, pieces)..].any(piece => piece is :up | :root)
  }

  (folder, known) = deepest_folder(tree, pieces)
  var names = List<Text>()
  for index, piece in pieces[known..] {
    invariant names == names_in(pieces[known..][..index]) and every name in names { is_name(name) }

    match piece {
      :name(name) => names.push(name)
      :here => continue
      :up | :root => fail Refusal.no_destination(resolver.resolve(tree, pieces).outcome)
    }
  }

  new_name = if pieces.last() is some(:name(_)) { names.pop() } else { none }
  Move { entry, folder, new_folders: names, name: new_name else tree.name(entry) }
}

// The last folder that a path gets to, and how many of its pieces that takes.
fn deepest_folder(tree: Tree, pieces: [Piece]) -> (Id, Size) {
  claim result.1 == known_size(tree, pieces) and folder_at(tree, pieces[..result.1]) == result.0

  for count in reverse 1..pieces.size + 1 {
    invariant known_size(tree, pieces) == known_size(tree, pieces[..count - 1])

    if resolver.resolve(tree, pieces[..count]).outcome is :arrives(id) and tree.is_folder(id) {
      return (id, count)
    }
  }

  (root, 0)
}

// `moved` is `before` with this move made, and with nothing else done to it.
pub spec fn Move.gives(self, before: Tree, leaves_link: Bool, moved: Tree) -> Bool {
  (old_size, made) = (before.entries.size, @new_folders.size)
  before.has(@entry)
    and moved.entries.size == old_size + made + (if leaves_link { 1 } else { 0 })
    and every id, entry in before.entries {
      moved.entries[id].kind == entry.kind and (id == @entry or moved.entries[id] == entry)
    }
    and every depth, name in @new_folders {
      folder = moved.entries[old_size + depth]
      folder.kind is :folder and folder.name == name and folder.folder == @holder(before, depth)
    }
    and moved.has(@entry)
    and moved.entries[@entry].name == @name
    and moved.entries[@entry].folder == @holder(before, made)
    and if leaves_link {
      is_left_behind(before, @entry, moved, moved.entries.size - 1, @entry)
    }
}

// The folder that's reached once this many of the new ones have been made.
pub spec fn Move.holder(self, before: Tree, depth: Int) -> Int {
  if depth == 0 { @folder } else { before.entries.size + depth - 1 }
}

// This link is where the entry was, and its target is a relative path straight to `goal`.
pub spec fn is_left_behind(before: Tree, entry: Id, moved: Tree, link: Id, goal: Id) -> Bool {
  if not before.has(entry) or not moved.is_link(link) { return false }
  (was, now, target) = (before.entries[entry], moved.entries[link], moved.target(link).text)
  now.folder == was.folder
    and now.name == was.name
    and not target.starts_with("/")
    and moved.goes_straight(was.folder, target, goal)
}

// With `leaves_link`, a link to the new place is put where the entry was.
pub fn Move.apply(self, before: Tree, leaves_link: Bool) -> Tree {
  proved require @fits(before)
  claim @gives(before, leaves_link, result)
  claim never panics

  // A move loses nothing, and changes nothing but the place of the entry that's moved.
  claim result.entries.size >= before.entries.size
  claim every id, entry in before.entries {
    result.entries[id].kind == entry.kind and (id == @entry or result.entries[id] == entry)
  }

  var tree = before, folder = @folder
  for depth, name in @new_folders {
    invariant tree.entries.size == before.entries.size + depth and folder == @holder(before, depth)
    invariant every above in 0..depth {
      made = tree.entries[before.entries.size + above]
      made.kind is :folder
        and made.name == @new_folders[above]
        and made.folder == @holder(before, above)
    }

    invariant tree.is_folder(folder) and not tree.holds(@entry, folder)
    invariant depth == 0 or every entry in tree.entries { entry.folder != folder }

    folder = tree.add(folder, name, :folder) else panic("`read` found the name to be free")
  }

  tree.rename(@entry, folder, @name)
  if leaves_link {
    was = before.entries[@entry]
    prove every id in 1..tree.entries.size {
      not tree.has(id) or tree.entries[id].folder != was.folder or tree.entries[id].name != was.name
    } by {
      prove id < before.entries.size
        or tree.entries[id].name == @new_folders[id - before.entries.size]
    }

    tree.add_link_to(@entry, was.folder, was.name)
  }

  tree
}
