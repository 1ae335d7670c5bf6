// The pretend file tree. An entry keeps its id when it's moved, as a real file keeps its inode, so
// "the same file" means the same id, wherever that file now is.
import ./linux { enter, look_up }
import ./routes { Piece, Route, is_name, meaning, pieces_of }

part file_tree_proofs

pub type Id = Size
pub const root: Id = 0

pub type Kind = folder | file | link(Route)

// An entry that a merge has removed keeps its number, so that no other id changes. Its heir is what
// took its place.
pub data Entry { folder: Id, name: Text, kind: Kind, heir: Id? = none }

pub type Tree {
  pub readonly entries: List<Entry>,
  ids: Map<(Id, Text), Id>,
  // For each entry, the entries on the way down from the root, ending with itself.
  lineages: List<List<Id>>,
}
  // The root is its own parent.
  claim @entries.size > 0 and @entries[root].folder == root
  // Everything is held by a real folder, and never by a link or a file.
  claim every entry in @entries {
    entry.folder < @entries.size
      and @entries[entry.folder].kind is :folder
      and @entries[entry.folder].heir is none
  }
  // Everything hangs from the root, so no folder is ever inside itself.
  claim @lineages.size == @entries.size and @lineages[root].is_empty()
  claim every id in 1..@entries.size { @lineages[id] == @lineages[@entries[id].folder] + [id] }
  // A name in a folder finds the one entry that has that name there, and never a removed one.
  claim every place, id in @ids {
    0 < id < @entries.size
      and @entries[id].heir is none
      and place == (@entries[id].folder, @entries[id].name)
  }
  claim every id in 1..@entries.size {
    @entries[id].heir is not none or @ids.get((@entries[id].folder, @entries[id].name)) == id
  }
  // Every name can be written in a path.
  claim every id in 1..@entries.size { is_name(@entries[id].name) }

pub fn Tree.new() -> Tree {
  Tree { entries: [Entry { folder: root, name: "/", kind: :folder }], ids: Map(), lineages: [[]] }
}

pub fn Tree.has(self, id: Id) -> Bool { id < @entries.size and @entries[id].heir is none }
pub fn Tree.name(self, id: Id) -> Str { @entries[id].name }
pub fn Tree.parent(self, id: Id) -> Id { @entries[id].folder }
pub fn Tree.is_folder(self, id: Id) -> Bool { @has(id) and @entries[id].kind is :folder }
pub fn Tree.is_link(self, id: Id) -> Bool { @has(id) and @entries[id].kind is :link(_) }

// What a merge put in this entry's place, or else the entry itself.
pub fn Tree.successor(self, id: Id) -> Id {
  if id < @entries.size and @entries[id].heir is some(heir) { heir } else { id }
}

pub fn Tree.target(self, link: Id) -> read Route {
  require @is_link(link)

  :link(target) = @entries[link].kind else panic("only a link has a target")
  target
}

pub fn Tree.child(self, folder: Id, name: Str) -> Id? {
  claim every id in 1..@entries.size {
    (result == id) == (@has(id) and @entries[id].folder == folder and @entries[id].name == name)
  }

  @ids.get((folder, name))
}

pub fn Tree.links(self) -> List<Id> {
  claim every id: Id { result.has(id) == @is_link(id) }

  var links = List<Id>()
  for id in 0..@entries.size {
    if @is_link(id) { links.push(id) }
  }

  links
}

// The entries on the way down from the root, ending with this one.
pub fn Tree.lineage(self, id: Id) -> [Id] {
  require @has(id)
  claim (result.last() else root) == id
  claim every depth, step in result {
    step != root and @has(step) and @entries[step].folder == (result[..depth].last() else root)
  } by {
    is_held_by_ancestor(self, id, depth)
  }

  @lineages[id]
}

pub spec fn Tree.depth(self, id: Id) -> Int {
  claim result >= 0

  if @has(id) { @lineages[id].size } else { 0 }
}

// Where the entry really is: an absolute path that crosses no link.
pub fn Tree.path(self, id: Id) -> Text {
  require @has(id)
  claim result.starts_with("/") and @goes_straight(root, result, id)

  proof has_real_ancestors(self, id)
  names = @lineages[id].map(step => @entries[step].name)
  proof comes_from_root(self, id, names)
  "/" + names.join("/")
}

// Linux takes this text from the folder to the entry, and crosses no link on the way.
pub spec fn Tree.goes_straight(self, folder: Id, path: [u8], id: Id) -> Bool {
  @has(folder) and every allowance: Size {
    look_up(self, folder, pieces_of(path), allowance) == enter(self, id, allowance)
  }
}

// Returns none if the folder already has something of that name.
pub fn Tree.add(edit self, folder: Id, name: Str, take kind: Kind) -> Id? {
  require @is_folder(folder) and is_name(name)
  claim if result is none { identical(self, old self) }
  claim if result is some(id) {
    id == old @entries.size and @entries == old @entries + [Entry { folder, name, kind: old kind }]
  }

  if @ids.has((folder, name)) { return none }
  id = @entries.size
  @entries.push(Entry { folder, name, kind })
  @lineages.push(@lineages[folder] + [id])
  @ids[(folder, name)] = id
  id
}

// Whether `id` is this folder, or is anywhere below it.
pub fn Tree.holds(self, folder: Id, id: Id) -> Bool {
  require @has(folder) and @has(id)
  claim if result { id == folder or @is_folder(folder) }

  prove if @lineages[id].starts_with(@lineages[folder])
      and @lineages[folder].size < @lineages[id].size {
    @is_folder(folder)
  } by {
    is_held_by_ancestor(self, id, @lineages[folder].size)
  }

  @lineages[id].starts_with(@lineages[folder])
}

// Both the code and the claims of a move ask `holds`, so it has a definition of its own.
pub proof fn holds_goes_by_parents(tree: Tree, folder: Id, id: Id) {
  require tree.has(folder) and tree.has(id)
  claim tree.holds(folder, id)
    == (id == folder or id != root and tree.holds(folder, tree.entries[id].folder))
}

// Whatever the entry holds goes with it, and no link's target is touched.
pub fn Tree.rename(edit self, id: Id, folder: Id, name: Str) {
  require @has(id) and @is_folder(folder) and not @holds(id, folder)
  require is_name(name) and @child(folder, name) is none
  claim @entries.size == old @entries.size
  claim @entries[id] == Entry { folder, name, kind: old @entries[id].kind }
  claim every other, entry in old @entries { other == id or @entries[other] == entry }

  (was, now) = (@lineages[id], @lineages[folder] + [id])
  @lineages = @lineages.map(way => if way.starts_with(was) { now + way[was.size..] } else { way })
  _ = @ids.swap_remove((@entries[id].folder, @entries[id].name))
  @entries[id].folder = folder
  @entries[id].name = name
  @ids[(folder, name)] = id
}

// Each key of `heirs` can give way to its value, and no two entries then have one name in a folder.
pub spec fn Tree.can_merge(self, heirs: Map<Id, Id>) -> Bool {
  every id, heir in heirs {
    id != root and @has(id) and @has(heir) and not heirs.has(heir)
  }
    and every id, heir in heirs {
      if @is_folder(id) {
        @is_folder(heir) and every other, _ in heirs { not @holds(other, heir) }
      }
    }
    and every first in 1..@entries.size {
      every second in 1..first { not @collide(heirs, first, second) }
    }
}

pub spec fn Tree.collide(self, heirs: Map<Id, Id>, first: Id, second: Id) -> Bool {
  @has(first)
    and @has(second)
    and not heirs.has(first)
    and not heirs.has(second)
    and @entries[first].name == @entries[second].name
    and heir_or_self(heirs, @entries[first].folder) == heir_or_self(heirs, @entries[second].folder)
}

pub fn heir_or_self(heirs: Map<Id, Id>, id: Id) -> Id { heirs.get(id) else id }

// The keys of `heirs` are removed, and whatever a removed folder held goes into its heir. It's all
// done at once, since a single `rename` takes as long as this.
pub fn Tree.merged(self, heirs: Map<Id, Id>) -> Tree {
  proved require @can_merge(heirs)
  claim result.entries.size == @entries.size and result.has_merged(self, heirs)

  var entries = List<Entry>(), ids = Map<(Id, Text), Id>(), lineages = List<List<Id>>()
  for id, was in @entries {
    invariant entries.size == id and lineages.size == id
    invariant every done in 0..id {
      entries[done] == merged_entry(@entries[done], heirs, done)
        and lineages[done]
          == if done == root { [] } else { way_after(self, heirs, @entries[done].folder) + [done] }
    }

    invariant every place, done in ids {
      0 < done < id
        and entries[done].heir is none
        and place == (entries[done].folder, entries[done].name)
    }

    invariant every done in 1..id {
      entries[done].heir is not none or ids.get((entries[done].folder, entries[done].name)) == done
    }

    entry = merged_entry(was, heirs, id)
    prove every done in 1..id { not @collide(heirs, id, done) }
    if id != root and entry.heir is none { ids[(entry.folder, entry.name)] = id }
    lineages.push(if id == root { [] } else { @merged_lineage(heirs, was.folder) + [id] })
    entries.push(entry)
  }

  prove every id in 1..entries.size { lineages[id] == lineages[entries[id].folder] + [id] } by {
    way_after_goes_by_parents(self, heirs, @entries[id].folder)
  }

  Tree { entries, ids, lineages }
}

fn merged_entry(was: Entry, heirs: Map<Id, Id>, id: Id) -> Entry {
  heir = if heirs.has(id) { heirs.get(id) } else { was.heir }
  Entry { ..was, folder: heir_or_self(heirs, was.folder), heir }
}

pub spec fn Tree.has_merged(self, before: Tree, heirs: Map<Id, Id>) -> Bool {
  @entries.size >= before.entries.size and every id, was in before.entries {
    now = @entries[id]
    now.name == was.name
      and now.kind == was.kind
      and now.folder == heir_or_self(heirs, was.folder)
      and now.heir == if heirs.has(id) { heirs.get(id) } else { was.heir }
  }
}

// The way down to this folder, or to its heir, once the merge is made.
fn Tree.merged_lineage(self, heirs: Map<Id, Id>, folder: Id) -> List<Id> {
  proved require @has(folder) and every id, heir in heirs { id != root and @has(heir) }
  claim result == way_after(self, heirs, folder)

  var way = List<Id>()
  for depth, step in @lineages[folder] {
    invariant way == way_after(self, heirs, ancestor(self, folder, depth))

    proof is_held_by_ancestor(self, folder, depth)
    if heirs.get(step) is some(heir) { way = @lineages[heir] } else { way.push(step) }
  }

  way
}

pub fn Tree.retarget(edit self, link: Id, target: Route) {
  require @is_link(link)
  claim @entries.size == old @entries.size
  claim @entries[link] == Entry { ..old @entries[link], kind: :link(target) }
  claim every other, entry in old @entries { other == link or @entries[other] == entry }

  @entries[link].kind = :link(target)
}

// A relative path from a folder to an entry, which crosses no link.
pub fn Tree.path_from(self, folder: Id, id: Id) -> Text {
  require @is_folder(folder) and @has(id)
  claim not result.is_empty() and not result.starts_with("/")
  claim @goes_straight(folder, result, id)

  (shared, words) = @way_from(folder, id)
  proof goes_up_and_down(self, folder, id, shared, words)
  relative_path(words)
}

// Adds a link whose target is such a path.
pub fn Tree.add_link_to(edit self, id: Id, folder: Id, name: Str) {
  require @has(id) and @is_folder(folder) and is_name(name) and @child(folder, name) is none
  spec link = old @entries.size
  claim @entries.size == link + 1
    and every other, entry in old @entries { @entries[other] == entry }
  claim @is_link(link) and @entries[link].folder == folder and @entries[link].name == name
  claim not @target(link).text.starts_with("/") and @goes_straight(folder, @target(link).text, id)

  (shared, words) = @way_from(folder, id)
  _ = @add(folder, name, :link(Route(relative_path(words))))
  proof goes_up_and_down(self, folder, id, shared, words)
}

// How many levels a folder and an entry share, and the words that lead from the one to the other.
fn Tree.way_from(self, folder: Id, id: Id) -> (Int, List<Text>) {
  require @is_folder(folder) and @has(id)
  claim is_way(self, folder, id, result.0, result.1)

  (start, end) = (@lineages[folder], @lineages[id])
  var shared = 0
  while shared < min(start.size, end.size) and start[shared] == end[shared] { shared += 1 }

  proof has_real_ancestors(self, id)
  (shared, start[shared..].map(_ => "..") + end[shared..].map(step => @entries[step].name))
}

fn relative_path(words: [Text]) -> Text {
  if words.is_empty() { "." } else { words.join("/") }
}
