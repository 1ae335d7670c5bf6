// The pretend file tree. An entry keeps its id when it's moved, as a real file keeps its inode, so
// "the same file" means the same id, wherever that file now is.
import ./routes { Route }

pub type Id = Size
pub const root: Id = 0

pub type Kind = folder | file | link(Route)
pub data Entry { folder: Id, name: Text, kind: Kind }

pub type Tree { pub readonly entries: List<Entry>, ids: Map<(Id, Text), Id> }
  // The root is its own parent.
  claim @entries.size > 0 and @entries[root].folder == root
  // Everything is held by a real folder, and never by a link or a file.
  claim every entry in @entries {
    entry.folder < @entries.size and @entries[entry.folder].kind is :folder
  }
  // A name in a folder finds the one entry that has that name there.
  claim every place, id in @ids {
    0 < id < @entries.size and place == (@entries[id].folder, @entries[id].name)
  }
  claim every id in 1..@entries.size { @ids.get((@entries[id].folder, @entries[id].name)) == id }

pub fn Tree.new() -> Tree {
  Tree { entries: [Entry { folder: root, name: "/", kind: :folder }], ids: Map() }
}

pub fn Tree.has(self, id: Id) -> Bool { id < @entries.size }
pub fn Tree.name(self, id: Id) -> Str { @entries[id].name }
pub fn Tree.parent(self, id: Id) -> Id { @entries[id].folder }
pub fn Tree.is_folder(self, id: Id) -> Bool { @has(id) and @entries[id].kind is :folder }
pub fn Tree.is_link(self, id: Id) -> Bool { @has(id) and @entries[id].kind is :link(_) }

pub fn Tree.target(self, link: Id) -> read Route {
  require @is_link(link)

  :link(target) = @entries[link].kind else panic("only a link has a target")
  target
}

pub fn Tree.child(self, folder: Id, name: Str) -> Id? {
  claim every id in 1..@entries.size {
    (result == id) == (@entries[id].folder == folder and @entries[id].name == name)
  }

  @ids.get((folder, name))
}

pub fn Tree.links(self) -> List<Id> {
  claim every id: Id { result.has(id) == @is_link(id) }

  var links = List<Id>()
  for id in 0..@entries.size {
    if @is_link(id) { links.push(id) }
  }

  links
}

// The entries on the way down to this one, ending with it. The root is left out.
pub fn Tree.lineage(self, id: Id) -> List<Id> {
  var lineage = List<Id>(), at = id
  while at != root {
    lineage.push(at)
    at = @parent(at)
  }

  lineage.reversed()
}

// Where the entry really is: an absolute path that crosses no link.
pub fn Tree.path(self, id: Id) -> Text { "/" + @lineage(id).map(step => @name(step)).join("/") }

// Returns none if the folder already has something of that name.
pub fn Tree.add(edit self, folder: Id, name: Str, take kind: Kind) -> Id? {
  require @is_folder(folder)
  claim if result is none { identical(self, old self) }
  claim if result is some(id) {
    id == old @entries.size and @entries == old @entries + [Entry { folder, name, kind: old kind }]
  }

  if @ids.has((folder, name)) { return none }
  id = @entries.size
  @entries.push(Entry { folder, name, kind })
  @ids[(folder, name)] = id
  id
}
