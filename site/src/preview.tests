import random
import ./helpers {
  disk_around, id_of, lines_of, some_merges, some_moves, tangled_tree, tree_of, twinned_tree,
}

fn preview_of(lines: [Str], from: Str, to: Str, skipping: [Str] = []) -> Preview {
  tree = tree_of(lines)
  skipped = skipping.map(path => id_of(tree, path))
  Preview(tree, :move(moves.read(tree, from, to)), false, skipped: skipped)
}

test "each link gets its fate, and those that aren't involved are left out" {
  lines = [
    "a/bin/inner -> tool",
    "a/bin/lost -> ../only_a",
    "a/bin/never -> nothing",
    "a/bin/swapped -> ../both",
    "a/bin/tool",
    "a/both",
    "a/only_a",
    "b/both",
    "hopeful -> b/bin/tool",
    "unrelated -> a/both",
  ]
  preview = preview_of(lines, "/a/bin", "/b")
  expect preview.effects().map(effect => "{preview.before.path(effect.link)} {effect.fate.name}")
    == [
      "/a/bin/swapped redirected",
      "/a/bin/lost breaks",
      "/hopeful revived",
      "/a/bin/inner unharmed",
    ]
  expect preview.repairs_offered().map(link => preview.new_target(link) else "")
    == ["../../a/only_a", "../../a/both"]
}

test "a link names the repairs that it relies on" {
  preview = preview_of(["a -> b", "b -> c", "c"], "/c", "/d")
  (a, b) = (id_of(preview.before, "/a"), id_of(preview.before, "/b"))
  expect preview.new_target(a) is none and preview.relies_on(a) == [b]
  expect preview.new_target(b) == "d" and preview.relies_on(b) == []
}

test "no link is repaired without being listed" (seed: u64, leaves_link: Bool) {
  tree = tangled_tree(seed)
  for move in some_moves(tree, seed) {
    preview = Preview(tree, :move(move), leaves_link)
    listed = preview.effects().map(effect => effect.link)
    expect preview.repairs_offered().all(link => listed.has(link))
    expect (preview.link_left_behind() is not none) == leaves_link
    if preview.link_left_behind() is some(link) {
      way = Route("{tree.path(tree.parent(move.entry))}/{preview.moved.target(link).text}")
      expect resolver.locate(preview.moved, way.pieces) == :arrives(move.entry)
    }
  }
}

// Whether a link's trail, once it has gone into this entry, stays there and meets no other link.
fn ends_inside(tree: Tree, link: Id, entry: Id) -> Bool {
  steps = resolve_link(tree, link).steps
  start = steps.find_where(step => step.at == entry) else return false
  steps[start..].all(step => tree.holds(entry, step.at) and step.action is not :follow)
}

test "harm to a link is reported even if the listing leaves out where it ends" (
  seed: u64,
  leaves_link: Bool,
) {
  disk = tangled_tree(seed)
  for move in some_moves(disk, seed) {
    moved = move.apply(disk, leaves_link)
    harmed = disk.links()
      .filter(link => destination(disk, link) is some(end) and destination(moved, link) != end)
    for unlisted in 1..disk.entries.size {
      if disk.holds(unlisted, move.entry) or disk.holds(unlisted, move.folder) { continue }
      for link in harmed {
        if disk.holds(unlisted, link) or not ends_inside(disk, link, unlisted) { continue }
        lines = lines_of(disk).filter(line => not line.starts_with(disk.path(unlisted)))
        listed = tree_of(lines.map(line => line[..]))
        asked = moves.read(listed, disk.path(move.entry), moved.path(move.entry))
        (preview, id) = (Preview(listed, :move(asked), leaves_link), id_of(listed, disk.path(link)))
        expect preview.fate(id) is some(fate)
          and fate != :unharmed
          and preview.warns_of_unlisted(Effect { link: id, fate })
      }
    }
  }
}

fn warnings_of_revived(lines: [Str], from: Str, to: Str) -> List<Bool> {
  preview = preview_of(lines, from, to)
  preview.effects()
    .filter(effect => effect.fate == :revived)
    .map(effect => preview.warns_of_unlisted(effect))
}

test "a link that starts working is warned of only if it looks somewhere else" {
  // What arrives is in a new folder, or is a link that leads on only with its repair.
  expect warnings_of_revived(["l -> a/b/f", "f"], "/f", "/a/b/f") == [false]
  expect warnings_of_revived(["l -> a/to/f", "a/", "d/f", "to -> d"], "/to", "/a") == [false]

  // It never missed a name.
  expect warnings_of_revived(["a/l -> f/x", "a/f", "b/f/x"], "/a/l", "/b") == [false]

  // A link on its way is what moves, or it finds the same name for another piece of its target.
  expect warnings_of_revived(["d/", "e/n", "p -> d", "q -> p/../n"], "/d", "/e") == [true]
  expect warnings_of_revived(["l -> d/l", "d/d/l"], "/l", "/d") == [true]
}

// The tree with a folder for each name that a link misses, if the link then ends in one of those.
fn with_unlisted(tree: Tree, link: Id) -> Tree? {
  var disk = tree
  while resolve_link(disk, link).outcome is :missing(folder, name) {
    _ = disk.add(folder, name, :folder)
  }

  if destination(disk, link) is some(end) and end >= tree.entries.size { disk } else { none }
}

test "a link that starts working is to be checked if the move could harm it on a fuller disk" (
  seed: u64,
  leaves_link: Bool,
) {
  listed = tangled_tree(seed)
  for move in some_moves(listed, seed) {
    preview = Preview(listed, :move(move), leaves_link)
    for effect in preview.effects().filter(effect => effect.fate == :revived) {
      link = effect.link
      disk = with_unlisted(listed, link) else continue
      if disk.child(move.folder, move.new_folders.first() else move.name) is none {
        is_harmed = destination(move.apply(disk, leaves_link), link) != destination(disk, link)
        expect preview.warns_of_unlisted(effect) or not is_harmed
      } else if not preview.is_touched(listed, link) {
        // The move goes where the link has always looked.
        expect not preview.warns_of_unlisted(effect)
      }
    }
  }
}

fn under_top(disk: Tree, listed: Tree, id: Id) -> Id {
  id_of(disk, if id == file_tree.root { "/top" } else { "/top{listed.path(id)}" })
}

// What the script would do to `disk_around(preview.before)`.
fn made_on(disk: Tree, preview: Preview) -> Tree {
  (before, leaves_link) = (preview.before, preview.leaves_link)
  from = "/top{before.path(preview.change.source())}"
  to = "/top{preview.moved.path(preview.arrival())}"
  var after = match preview.change {
    :move(_) => moves.read(disk, from, to).apply(disk, leaves_link)
    :merge(merge) => Merge {
      source: under_top(disk, before, merge.source),
      destination: under_top(disk, before, merge.destination),
      heirs: Map.of(
        merge.heirs.keys(),
        id => (under_top(disk, before, id), under_top(disk, before, merge.heirs[id])),
      ),
    }.apply(disk, leaves_link)
  }

  for link in preview.repairs_made(true) {
    target = preview.ticked().target(link)
    after.retarget(
      id_of(disk, "/top{preview.before.path(link)}"),
      if target.is_absolute() { Route("/top{target.text}") } else { target },
    )
  }

  after
}

test "harm to a link is reported even if the top of the listing isn't the real root" (
  seed: u64,
  leaves_link: Bool,
) {
  listed = tangled_tree(seed)
  disk = disk_around(listed)
  for move in some_moves(listed, seed) {
    preview = Preview(listed, :move(move), leaves_link)
    after = made_on(disk, preview)
    for link in listed.links() {
      real = id_of(disk, "/top{listed.path(link)}")
      if destination(disk, real) is some(end) and destination(after, real) != end {
        expect preview.fate(link) is some(fate) and fate != :unharmed
        expect preview.warns_of_climbing(link)
      }
    }
  }
}

fn warned_of(lines: [Str], from: Str, to: Str) -> List<Text> {
  preview = preview_of(lines, from, to)
  preview.effects()
    .filter(effect => preview.warns_of_climbing(effect.link))
    .map(effect => "{preview.before.path(effect.link)} {effect.fate.name}")
}

test "a link that climbs out is warned of, however the move touches it" {
  // It's in the folder that's moved, or goes through what's moved, or comes to it only afterwards.
  expect warned_of(["d/l -> /../x", "x"], "/d", "/e") == ["/d/l may_break"]
  expect warned_of(["d/up -> ../..", "x", "l -> d/up/x"], "/d", "/e")
    == ["/l breaks", "/d/up may_break"]
  expect warned_of(["a", "l -> ../b"], "/a", "/b") == ["/l revived"]
  expect warned_of(["a/", "l -> ../b/x"], "/a", "/b") == ["/l may_break"]

  // It seems to loop, or to go on from a file.
  expect warned_of(["d/l -> ../../loop", "loop -> loop"], "/d", "/e") == ["/d/l may_break"]
  expect warned_of(["a", "l -> ../a/x"], "/a", "/b") == ["/l may_break"]
}

test "a link isn't warned of if it would only climb out for want of its repair" {
  expect warned_of(["a/b/l -> ../x", "a/x"], "/a/b/l", "/l") == []
}

test "a link left behind climbs out only by way of a moved link that's warned of" (seed: u64) {
  tree = tangled_tree(seed)
  for move in some_moves(tree, seed) {
    preview = Preview(tree, :move(move), true)
    link = preview.link_left_behind() else panic("a link was asked for")
    if resolve_link(preview.repaired, link).climbs_out() {
      expect tree.is_link(move.entry) and preview.warns_of_climbing(move.entry)
    }
  }
}

// Each listed link's path, fate and new target, and whether it's warned of for climbing out.
fn merge_effects(lines: [Str], from: Str, to: Str, leaves_link: Bool = false) -> List<Text> {
  tree = tree_of(lines)
  preview = Preview(tree, :merge(merges.read(tree, from, to)), leaves_link)
  preview.effects().map(effect => {
    repair = preview.new_target(effect.link).map(target => " -> {target}") else ""
    warning = if preview.warns_of_climbing(effect.link) { " climbs" } else { "" }
    "{tree.path(effect.link)} {effect.fate.name}{repair}{warning}"
  })
}

test "reaching the merged folder isn't landing elsewhere" {
  lines = ["a/doc/x", "b/doc/y", "b/doc/see -> x", "p -> a/doc", "q -> b/doc"]
  expect merge_effects(lines, "/a", "/b") == ["/p breaks -> b/doc", "/b/doc/see revived"]
  expect merge_effects(lines, "/a", "/b", leaves_link: true)
    == ["/b/doc/see revived", "/p unharmed"]
  expect merge_effects(["u/a/here -> .", "u/a/up -> ..", "b/"], "/u/a", "/b")
    == ["/u/a/up redirected -> ../u", "/u/a/here unharmed"]
}

test "a repair names what takes the place of a dropped link" {
  lines = ["2.4/run", "a/now -> /2.4", "b/now -> ../2.4", "run -> a/now/run"]
  expect merge_effects(lines, "/a", "/b") == ["/run breaks -> b/now/run"]
  expect merge_effects(["a/d -> ../b/d", "b/d/f", "l -> /a/d/f", "m -> a/d/"], "/a", "/b")
    == ["/l breaks -> /b/d/f", "/m breaks -> b/d"]
}

test "two links that each went by way of the other's twin don't end up in a loop" {
  lines = ["f", "a/x -> /f", "a/y -> /f", "b/x -> ../a/y", "b/y -> ../a/x"]
  expect merge_effects(lines, "/a", "/b", leaves_link: true)
    == ["/b/x breaks -> ../f", "/b/y breaks"]
}

test "a link to something unlisted in the source may break, unless a link is left" {
  lines = ["a/d/", "b/d/", "l -> a/d/unlisted"]
  expect merge_effects(lines, "/a", "/b") == ["/l may_break"]
  expect merge_effects(lines, "/a", "/b", leaves_link: true) == []
}

test "a merge touches the source, all that's in it and each dropped link" {
  expect merge_effects(["x", "a/", "b/c/l -> ../../x"], "/b/c", "/a") == ["/b/c/l may_break climbs"]
  expect merge_effects(["a/", "b/", "l -> ../a", "m -> ../b"], "/a", "/b", leaves_link: true)
    == ["/l may_break climbs"]
  expect merge_effects(["v", "a/f -> /v", "b/f -> /a/f", "l -> ../b/f"], "/a", "/b")
    == ["/l may_break climbs", "/a/f unharmed"]
}

test "a dropped link is warned of if it climbs out, or if the link that takes its name does" {
  expect merge_effects(["a/f -> ../../b/f", "b/f"], "/a", "/b") == ["/a/f may_break climbs"]
  expect merge_effects(["a/f", "b/f -> ../../a/f"], "/a", "/b") == ["/b/f may_break climbs"]
  expect merge_effects(["x", "a/l -> /x", "b/l -> ../../x"], "/a", "/b")
    == ["/a/l may_break climbs"]
}

// Where a path is after a merge, going only by how it's spelled.
fn respelled(tree: Tree, merge: Merge, id: Id) -> Text {
  rest = "{tree.path(id)}/".strip_prefix("{tree.path(merge.source)}/") else return tree.path(id)
  "{tree.path(merge.destination)}/{rest}"
}

fn end_of(tree: Tree, path: Str) -> Id? {
  resolver.resolve(tree, Route(path).pieces).outcome.destination()
}

test "after any merge, each link's name leads where the link did, or else the link is listed" (
  seed: u64,
  leaves_link: Bool,
) {
  for (tree, merge) in some_merges(twinned_tree(seed), seed) {
    preview = Preview(tree, :merge(merge), leaves_link)
    harmed = preview.effects().filter(effect => effect.fate is :breaks | :redirected)
    for link in tree.links() {
      end = destination(tree, link) else continue
      name = respelled(tree, merge, link).trim_end_chars(ascii_set("/"))
      goal = end_of(preview.moved, respelled(tree, merge, end).trim_end_chars(ascii_set("/")))
      expect goal is not none and end_of(preview.repaired, name) == goal
      if not merge.dropped_links(tree).has(link) {
        expect harmed.any(effect => effect.link == link) == (end_of(preview.moved, name) != goal)
      }
    }
  }
}

test "a merge's harm is reported even if the top of the listing isn't the real root" (
  seed: u64,
  leaves_link: Bool,
) {
  for (listed, merge) in some_merges(twinned_tree(seed), seed) {
    (preview, disk) = (Preview(listed, :merge(merge), leaves_link), disk_around(listed))
    after = made_on(disk, preview)
    for link in listed.links() {
      real = under_top(disk, listed, link)
      end = destination(disk, real) else continue
      heir = after.successor(real)
      if (if after.is_link(heir) { destination(after, heir) } else { heir })
          != after.successor(end) {
        expect preview.fate(link) is some(fate) and fate != :unharmed
        expect preview.warns_of_climbing(link)
      }
    }
  }
}

// The fate of each listed link, with these repairs skipped.
fn fates_skipping(lines: [Str], from: Str, to: Str, paths: [Str]) -> List<Text> {
  preview = preview_of(lines, from, to, skipping: paths)
  preview.effects().map(effect => {
    stray = if preview.is_left_astray(effect.link, true) { " astray" } else { "" }
    warning = if preview.warns_of_climbing(effect.link) { " climbs" } else { "" }
    "{preview.before.path(effect.link)} {effect.fate.name}{stray}{warning}"
  })
}

test "a link that only the ticked repairs harm is labeled by that" {
  // Once `in` lands elsewhere, `l` gets to /f only if `out` does so too.
  lines = [
    "a/d/in -> ../x", "a/d/out -> ../y", "a/d/l -> in/on", "a/x/on -> /f", "a/y/",
    "b/x/on -> ../d/out/on", "b/y/on -> /f", "f",
  ]
  expect fates_skipping(lines, "/a/d", "/b", []).has("/a/d/l unharmed")
  expect fates_skipping(lines, "/a/d", "/b", ["/a/d/in", "/a/d/out"]).has("/a/d/l unharmed")
  expect fates_skipping(lines, "/a/d", "/b", ["/a/d/in"]).has("/a/d/l breaks astray")
  expect fates_skipping(lines[..] + ["a/y/on"], "/a/d", "/b", ["/a/d/in"])
    .has("/a/d/l redirected astray")
}

test "a link doesn't start working if that takes a skipped repair" {
  lines = ["d/", "e/n", "p -> d", "q -> p/../n"]
  expect fates_skipping(lines, "/d", "/e", []) == ["/p breaks", "/q revived"]
  expect fates_skipping(lines, "/d", "/e", ["/p"]) == ["/p breaks astray", "/q may_break"]
}

test "a link is warned of if it climbs out because its repair is skipped" {
  expect fates_skipping(["a/b/l -> ../x", "a/x"], "/a/b/l", "/l", ["/a/b/l"])
    == ["/a/b/l breaks astray climbs"]
}

// The new targets, in order of path, with these repairs skipped.
fn targets_skipping(lines: [Str], from: Str, to: Str, paths: [Str]) -> List<Text> {
  preview = preview_of(lines, from, to, skipping: paths)
  preview.repairs_offered().filter_map(link => preview.new_target(link))
}

test "a repair goes round only the links that are astray" {
  lines = [
    "app/2/lib/z -> z.1",
    "app/2/lib/z.1",
    "app/2/so -> /app/2/lib",
    "app/now -> /app/2",
    "l -> app/now/so/z",
  ]
  expect targets_skipping(lines, "/app", "/x", [])[0] == "x/now/so/z"
  expect targets_skipping(lines, "/app", "/x", ["/app/now"])[0] == "x/2/so/z"
  expect targets_skipping(lines, "/app", "/x", ["/app/2/so"])[0] == "x/now/lib/z"
  expect targets_skipping(lines, "/app", "/x", ["/app/now", "/app/2/so"]) == ["x/2/lib/z"]
}

test "a repair that goes round a link doesn't climb out of one that it named earlier" {
  lines = ["app/now -> 2", "app/2/in -> /app/f", "app/f", "l -> app/now/in"]
  expect targets_skipping(lines, "/app", "/x", ["/app/2/in"]) == ["x/f"]
}

test "a repair goes round a link that has no box, but not one whose own repair goes round" {
  lines = ["a/f", "a/s -> /a/f", "a/t -> /a/s", "a/u -> s", "via_t -> a/t", "via_u -> a/u"]
  expect targets_skipping(lines, "/a", "/b", ["/a/s"]) == ["/b/f", "b/t", "b/f"]
}

test "whatever is skipped, just those repairs are left out, and no harm goes unreported" (
  seed: u64,
  leaves_link: Bool,
) {
  var dice = random.new(seed)
  start = twinned_tree(seed)
  changes = some_moves(start, seed).map(move => (start, Change.move(move)))
    + some_merges(start, seed).map(((tree, merge)) => (tree, Change.merge(merge)))
  for (tree, change) in changes {
    whole = Preview(tree, change, leaves_link)
    skipped = whole.repairs_offered().filter(_ => dice.below(2) == 0)
    if skipped.is_empty() { continue }
    (preview, disk) = (Preview(tree, change, leaves_link, skipped: skipped), disk_around(tree))
    after = made_on(disk, preview)
    for link in tree.links() {
      if preview.is_dropped(link) { continue }
      model = if skipped.has(link) { tree } else { whole.repaired }
      if preview.ticked().target(link) != model.target(link) {
        // A ticked repair differs from its proposal only if that would leave it astray.
        var as_proposed = copy preview.ticked()
        as_proposed.retarget(link, model.target(link))
        expect preview.new_target(link) is not none and repairs.is_astray(tree, as_proposed, link)
      }

      if whole.offers_repair(link) { expect preview.fate(link) == whole.fate(link) }

      real = under_top(disk, tree, link)
      if destination(disk, real) is some(end) and destination(after, real) != after.successor(end) {
        expect preview.fate(link) is some(fate) and preview.needs_attention(Effect { link, fate })
        expect preview.is_left_astray(link, true) or preview.warns_of_climbing(link)
      }
    }
  }
}

test "a card names a skipped repair on its way only if it has no box of its own" {
  // `in` is skipped and lands in another folder, but `..` comes back from that to the same place.
  lines = [
    "a/d/in -> ../x",
    "a/x/",
    "b/x/",
    "f",
    "boxed -> a/d/in/../../f",
    "a/d/plain -> in/../../f",
  ]
  preview = preview_of(lines, "/a/d", "/b", skipping: ["/a/d/in"])
  (boxed, plain) = (id_of(preview.before, "/boxed"), id_of(preview.before, "/a/d/plain"))
  expect preview.relies_on(boxed) == preview.skipped and preview.repairs_named(boxed) == []
  expect preview.repairs_named(plain) == preview.skipped
}
