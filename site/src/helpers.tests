// What the tests share, which is mostly trees, either written out or generated.
import random
import ./file_tree { Id, Kind, Tree, root }
import ./listing
import ./merges { Merge }
import ./moves { Move, Refusal }
import ./resolver
import ./routes { Route }

pub fn tree_of(lines: [Str]) -> Tree { listing.read(lines.join("\n")).tree }

pub fn lines_of(tree: Tree) -> List<Text> {
  var lines = List<Text>()
  for id in 1..tree.entries.size {
    if not tree.has(id) { continue }
    lines.push(match tree.entries[id].kind {
      :folder => "{tree.path(id)}/"
      :file => tree.path(id)
      :link(target) => "{tree.path(id)} -> {target.text}"
    })
  }

  lines.sorted()
}

pub fn id_of(tree: Tree, path: Str) -> Id {
  for id in 0..tree.entries.size {
    if tree.has(id) and tree.path(id) == path { return id }
  }

  panic("the tree has no {path}")
}

// A disk on which this tree is just the folder /top. The root has a copy of it, so that a link
// which climbs out finds something there.
pub fn disk_around(tree: Tree) -> Tree {
  outside = lines_of(tree)
  inside = outside.map(line => "/top" + line.replace(" -> /", " -> /top/"))
  listing.read((outside + inside).join("\n")).tree
}

// Three names are few enough that targets often collide, loop and cross each other.
const names: List<Text> = ["a", "b", "c"]

pub fn tangled_tree(seed: u64) -> Tree {
  var dice = random.new(seed), tree = Tree(), folders: List<Id> = [root]
  for _ in 0..30 {
    folder = folders[dice.below(folders.size)]
    kind: Kind = match dice.below(7) {
      0 | 1 | 2 => :folder
      3 => :file
      else => :link(Route(tangled_target(edit dice, tree)))
    }

    if tree.add(folder, names[dice.below(3)], kind) is some(id) and tree.is_folder(id) {
      folders.push(id)
    }
  }

  tree
}

fn tangled_target(edit dice: random.Rng, tree: Tree) -> Text {
  words = names + ["..", "..", "."]
  var parts = List<Text>()
  if dice.below(3) == 0 { parts.push(tree.path(dice.below(tree.entries.size))) }
  while parts.is_empty() or dice.below(2) == 0 { parts.push(words[dice.below(words.size)]) }
  parts.join("/") + if dice.below(8) == 0 { "/" } else { "" }
}

// A move of each entry to somewhere, apart from those that are refused.
pub fn some_moves(tree: Tree, seed: u64) -> List<Move> {
  var dice = random.new(seed), found = List<Move>()
  for id in 1..tree.entries.size {
    to = tree.path(dice.below(tree.entries.size)) + ["", "/a", "/b/c", "/new"][dice.below(4)]
    found.push(moves.read(tree, tree.path(id), to) catch _ { continue })
  }

  found
}

// Two entries seldom lead to the same place by chance, so this gives some folders a link that's
// named like an entry elsewhere, and leads to that entry or to where it ends.
pub fn twinned_tree(seed: u64) -> Tree {
  var tree = tangled_tree(seed), dice = random.new(seed)
  for _ in 0..20 {
    (folder, twin) = (dice.below(tree.entries.size), dice.below(tree.entries.size))
    if twin == root or not tree.is_folder(folder) { continue }
    goal = if dice.below(2) == 0 { twin } else { resolver.destination(tree, twin) else twin }
    target = if dice.below(2) == 0 { tree.path(goal) } else { tree.path_from(folder, goal) }
    _ = tree.add(folder, copy tree.name(twin), :link(Route(target)))
  }

  tree
}

// A merge of each folder into some other, in the tree that comes of setting its conflicts aside.
pub fn some_merges(start: Tree, seed: u64) -> List<(Tree, Merge)> {
  var dice = random.new(seed), found = List<(Tree, Merge)>()
  folders = List.filled_by(start.entries.size, id => id).filter(id => start.is_folder(id))
  for source in folders {
    (from, to) = (start.path(source), start.path(folders[dice.below(folders.size)]))
    var tree = start
    loop {
      merge = merges.read(tree, from, to) catch refusal {
        :conflicts([first, ..]) = refusal else break
        tree.rename(first.ours, root, "aside{first.ours}")
        continue
      }

      found.push((tree, merge))
      break
    }
  }

  found
}
