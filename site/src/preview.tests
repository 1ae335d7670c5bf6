import ./helpers { disk_around, id_of, lines_of, some_moves, tangled_tree, tree_of }

fn preview_of(lines: [Str], from: Str, to: Str) -> Preview {
  tree = tree_of(lines)
  Preview(tree, moves.read(tree, from, to), false)
}

test "each link gets its fate, and those that aren't involved are left out" {
  lines = [
    "a/bin/inner -> tool",
    "a/bin/lost -> ../only_a",
    "a/bin/never -> nothing",
    "a/bin/swapped -> ../both",
    "a/bin/tool",
    "a/both",
    "a/only_a",
    "b/both",
    "hopeful -> b/bin/tool",
    "unrelated -> a/both",
  ]
  preview = preview_of(lines, "/a/bin", "/b")
  expect preview.effects().map(effect => "{preview.before.path(effect.link)} {effect.fate.name}")
    == [
      "/a/bin/swapped redirected",
      "/a/bin/lost breaks",
      "/hopeful revived",
      "/a/bin/inner unharmed",
    ]
  expect preview.repaired_links().map(link => preview.new_target(link) else "")
    == ["../../a/only_a", "../../a/both"]
}

test "a link names the repairs that it relies on" {
  preview = preview_of(["a -> b", "b -> c", "c"], "/c", "/d")
  (a, b) = (id_of(preview.before, "/a"), id_of(preview.before, "/b"))
  expect preview.new_target(a) is none and preview.relies_on(a) == [b]
  expect preview.new_target(b) == "d" and preview.relies_on(b) == []
}

test "no link is repaired without being listed" (seed: u64, leaves_link: Bool) {
  tree = tangled_tree(seed)
  for move in some_moves(tree, seed) {
    preview = Preview(tree, move, leaves_link)
    listed = preview.effects().map(effect => effect.link)
    expect preview.repaired_links().all(link => listed.has(link))
    expect (preview.link_left_behind() is not none) == leaves_link
    if preview.link_left_behind() is some(link) {
      way = Route("{tree.path(tree.parent(move.entry))}/{preview.moved.target(link).text}")
      expect resolver.locate(preview.moved, way.pieces) == :arrives(move.entry)
    }
  }
}

// Whether a link's trail, once it has gone into this entry, stays there and meets no other link.
fn ends_inside(tree: Tree, link: Id, entry: Id) -> Bool {
  steps = resolve_link(tree, link).steps
  start = steps.find_where(step => step.at == entry) else return false
  steps[start..].all(step => tree.holds(entry, step.at) and step.action is not :follow)
}

test "harm to a link is reported even if the listing leaves out where it ends" (
  seed: u64,
  leaves_link: Bool,
) {
  disk = tangled_tree(seed)
  for move in some_moves(disk, seed) {
    moved = move.apply(disk, leaves_link)
    harmed = disk.links()
      .filter(link => destination(disk, link) is some(end) and destination(moved, link) != end)
    for unlisted in 1..disk.entries.size {
      if disk.holds(unlisted, move.entry) or disk.holds(unlisted, move.folder) { continue }
      for link in harmed {
        if disk.holds(unlisted, link) or not ends_inside(disk, link, unlisted) { continue }
        lines = lines_of(disk).filter(line => not line.starts_with(disk.path(unlisted)))
        listed = tree_of(lines.map(line => line[..]))
        asked = moves.read(listed, disk.path(move.entry), moved.path(move.entry))
        fate = Preview(listed, asked, leaves_link).fate(id_of(listed, disk.path(link)))
        expect fate is not none and fate != :unharmed
      }
    }
  }
}

// What the script would do to `disk_around(preview.before)`.
fn made_on(disk: Tree, preview: Preview) -> Tree {
  entry = preview.move.entry
  move = moves.read(disk, "/top{preview.before.path(entry)}", "/top{preview.moved.path(entry)}")
  var after = move.apply(disk, preview.leaves_link)
  for link in preview.repaired_links() {
    target = preview.repaired.target(link)
    after.retarget(
      id_of(disk, "/top{preview.before.path(link)}"),
      if target.is_absolute() { Route("/top{target.text}") } else { target },
    )
  }

  after
}

test "harm to a link is reported even if the top of the listing isn't the real root" (
  seed: u64,
  leaves_link: Bool,
) {
  listed = tangled_tree(seed)
  disk = disk_around(listed)
  for move in some_moves(listed, seed) {
    preview = Preview(listed, move, leaves_link)
    after = made_on(disk, preview)
    for link in listed.links() {
      real = id_of(disk, "/top{listed.path(link)}")
      if destination(disk, real) is some(end) and destination(after, real) != end {
        expect preview.fate(link) is some(fate) and fate != :unharmed
        expect preview.assumes_real_root(link)
      }
    }
  }
}

fn warned_of(lines: [Str], from: Str, to: Str) -> List<Text> {
  preview = preview_of(lines, from, to)
  preview.effects()
    .filter(effect => preview.assumes_real_root(effect.link))
    .map(effect => "{preview.before.path(effect.link)} {effect.fate.name}")
}

test "a link that climbs out is warned of, however the move touches it" {
  // It's in the folder that's moved, or goes through what's moved, or comes to it only afterwards.
  expect warned_of(["d/l -> /../x", "x"], "/d", "/e") == ["/d/l may_break"]
  expect warned_of(["d/up -> ../..", "x", "l -> d/up/x"], "/d", "/e")
    == ["/l breaks", "/d/up may_break"]
  expect warned_of(["a", "l -> ../b"], "/a", "/b") == ["/l revived"]
  expect warned_of(["a/", "l -> ../b/x"], "/a", "/b") == ["/l may_break"]

  // It seems to loop, or to go on from a file.
  expect warned_of(["d/l -> ../../loop", "loop -> loop"], "/d", "/e") == ["/d/l may_break"]
  expect warned_of(["a", "l -> ../a/x"], "/a", "/b") == ["/l may_break"]
}

test "a link isn't warned of if it would only climb out for want of its repair" {
  expect warned_of(["a/b/l -> ../x", "a/x"], "/a/b/l", "/l") == []
}

test "a link left behind climbs out only by way of a moved link that's warned of" (seed: u64) {
  tree = tangled_tree(seed)
  for move in some_moves(tree, seed) {
    preview = Preview(tree, move, true)
    link = preview.link_left_behind() else panic("a link was asked for")
    if resolve_link(preview.repaired, link).climbs_out() {
      expect tree.is_link(move.entry) and preview.assumes_real_root(move.entry)
    }
  }
}
