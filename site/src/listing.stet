// Builds a tree from a pasted listing. A line that can't be used is left out and reported.
import ./file_tree { Id, Kind, Tree, root }
import ./formats { Line, Shape }
import ./long_format
import ./long_rows
import ./plain_format
import ./quoting
import ./routes { Route }
import ./tree_format

pub data Problem { key line: Size, message: Text }

pub data Reading {
  tree: Tree,
  problems: List<Problem>,
  may_miss_folders: Bool,
  needs_other_ls: Bool,
}

type Item { line: Size, names: List<Text>, shape: Shape }
type Unusable { message: Text }

pub fn read(text: Str) -> Reading {
  plain = quoting.without_codes(text)
  lines = plain.lines()
  var items = List<Item>(), problems = List<Problem>(), needs_other_ls = false
  for index, line in read_lines(lines) {
    match line {
      :item(path, shape) => items.push(Item { line: index + 1, names: names_in(path), shape })
      :filler => continue
      :unreadable(fault) => {
        problems.push(Problem { line: index + 1, message: fault.message })
        if fault.needs_other_ls { needs_other_ls = true }
      }
    }
  }

  // Bare paths go last, and the deepest first, so that a folder's contents show it to be a folder.
  items.sort_by(item => if item.shape is :bare {
    (1, -item.names.size)
  } else {
    (0, Int(item.names.size))
  })

  var tree = Tree()
  for item in items {
    place(edit tree, item) catch e {
      problems.push(Problem { line: item.line, message: e.message })
    }
  }

  Reading {
    tree,
    problems: problems.sorted_by(problem => problem.line),
    may_miss_folders: tree_format.is_unmarked_tree(lines),
    needs_other_ls,
  }
}

// Gives one answer for each line.
fn read_lines(lines: [Str]) -> List<Line> {
  if tree_format.is_drawn_tree(lines) { return tree_format.read(lines) }
  if lines.any(long_rows.has_mode) { long_format.read(lines) } else { plain_format.read(lines) }
}

fn names_in(path: Str) -> List<Text> {
  var names = List<Text>()
  for name in path.split('/') {
    if name != "" and name != "." { names.push(name) }
  }

  names
}

fn place(edit tree: Tree, item: Item) {
  if item.names.has("..") {
    fail Unusable { message: "Only a link's target can have “..” in it." }
  }

  if item.names.any(is_garbled) or item.shape is :link(target) and is_garbled(target) {
    fail Unusable { message: "This has a name that isn't UTF-8." }
  }

  if item.shape is :link("") { fail Unusable { message: "This link has no target." } }
  name = item.names.last() else {
    if item.shape is :link(_) { fail Unusable { message: "The root can't be a link." } }
    return
  }

  folder = make_folders(edit tree, item.names[..item.names.size - 1])
  kind: Kind = match item.shape {
    :folder => :folder
    :bare => :file
    :link(target) => :link(Route(target))
  }

  id = find_or_add(edit tree, folder, name, kind)
  if item.shape is not :bare and tree.entries[id].kind != kind {
    fail Unusable { message: "{tree.path(id)} is already listed as something else." }
  }
}

// This character stands in for bytes that couldn't be read, whether here or before the paste.
fn is_garbled(text: Str) -> Bool { text.contains("\u{fffd}") }

fn make_folders(edit tree: Tree, names: [Text]) -> Id {
  var folder = root
  for name in names {
    folder = find_or_add(edit tree, folder, name, :folder)
    if not tree.is_folder(folder) {
      fail Unusable { message: "{tree.path(folder)} is a link, so list this where it really is." }
    }
  }

  folder
}

fn find_or_add(edit tree: Tree, folder: Id, name: Str, kind: Kind) -> Id {
  tree.child(folder, name) else tree.add(folder, name, kind) else panic("the name is free")
}
