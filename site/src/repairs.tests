import random
import ./file_tree { root }
import ./helpers { lines_of, some_merges, some_moves, tangled_tree, tree_of, twinned_tree }
import ./moves

fn repairs_for(lines: [Str], from: Str, to: Str, leaves_link: Bool = false) -> List<Text> {
  before = tree_of(lines)
  moved = moves.read(before, from, to).apply(before, leaves_link)
  lines_of(repair(before, moved)).filter(line => not lines_of(moved).has(line))
}

test "a relative target stays relative, and an absolute one absolute" {
  lines = ["a/file", "a/out -> ../keep", "keep", "b/near -> ../a/file", "b/far -> /a/file"]
  expect repairs_for(lines, "/a", "/x/y")
    == ["/b/far -> /x/y/file", "/b/near -> ../x/y/file", "/x/y/out -> ../../keep"]
}

test "a link that another repair brings back is left alone" {
  lines = ["z.so -> z.so.1", "z.so.1 -> z.so.1.3", "z.so.1.3"]
  expect repairs_for(lines, "/z.so.1.3", "/lib/") == ["/z.so.1 -> lib/z.so.1.3"]
}

test "a repair still goes through the links that the old target named" {
  lines = [
    "app/2.4/bin/run",
    "app/current -> 2.4",
    "run -> /app/current/bin/run",
    "now -> app/current/",
  ]
  expect repairs_for(lines, "/app", "/opt")
    == ["/now -> opt/current", "/run -> /opt/current/bin/run"]
  expect repairs_for(lines, "/app/2.4/bin", "/app/2.4/exec") == ["/run -> /app/current/exec/run"]
  expect repairs_for(lines, "/app/2.4/bin", "/") == ["/run -> /bin/run"]
}

test "a repair still goes through a link that the old target went up from" {
  lines = ["2.4/bin/", "2.4/lib/z", "tools -> 2.4/bin", "z -> tools/../lib/z"]
  expect repairs_for(lines, "/z", "/usr/") == ["/usr/z -> ../tools/../lib/z"]
}

test "a link that was already broken isn't touched" {
  expect repairs_for(["a/gone -> ../nothing", "a/loop -> loop"], "/a", "/x/y") == []
}

test "a link that's left behind can put a chain over the limit, which is repaired too" {
  lines = List.filled_by(40, n => "{n + 1} -> {n}") + ["0"]
  expect repairs_for(lines.map(line => line[..]), "/0", "/zero", leaves_link: true)
    == ["/40 -> zero"]
}

test "after any move, every link that worked reaches the same entry" (
  seed: u64,
  leaves_link: Bool,
) {
  before = tangled_tree(seed)
  for move in some_moves(before, seed) {
    repaired = repair(before, move.apply(before, leaves_link))
    for link in before.links() {
      if destination(before, link) is some(goal) { expect destination(repaired, link) == goal }
      expect repaired.target(link).is_absolute() == before.target(link).is_absolute()
    }
  }
}

// At first /b/b seems unharmed, as it happens to get home by way of /a/c. Repairing that harms it.
test "a link is left alone even if the repair that brings it back is found late" {
  lines = ["a/a -> c", "a/c -> /c/c/..", "b/b -> ../a", "c/a -> /b/b/a/c", "c/c -> ../b"]
  expect repairs_for(lines, "/b", "/a", leaves_link: true) == ["/a/b/b -> ..", "/a/c -> /"]
}

test "no link gets a repair that it could do without" (seed: u64, leaves_link: Bool) {
  before = tangled_tree(seed)
  for move in some_moves(before, seed) {
    moved = move.apply(before, leaves_link)
    repaired = repair(before, moved)
    for link in before.links() {
      var without = copy repaired
      without.retarget(link, moved.target(link))
      expect is_astray(before, without, link) == (repaired.target(link) != moved.target(link))
    }
  }
}

// A tangled tree has few targets that go on from a link and arrive, so this adds some.
fn tree_with_detours(seed: u64) -> Tree {
  var tree = tangled_tree(seed), dice = random.new(seed)
  for link in tree.links() {
    if destination(tree, link) is some(end) and tree.is_folder(end) {
      onward = tree.path_from(end, dice.below(tree.entries.size))
      _ = tree.add(root, "detour{link}", :link(Route(".{tree.path(link)}/{onward}")))
    }
  }

  tree
}

// Where each beginning of a link's target gets to, without following a link at its very end.
fn named_entries(tree: Tree, link: Id) -> List<Id> {
  (start, pieces) = (Route(tree.path(tree.parent(link))).pieces, tree.target(link).pieces)
  List
    .filled_by(pieces.size, last => resolver.locate(tree, start + pieces[..last + 1]))
    .map(outcome => outcome.destination() else panic("the link works"))
}

test "a repair names the same links, unless the move parts what the old target named" (
  seed: u64,
  leaves_link: Bool,
) {
  before = tree_with_detours(seed)
  for move in some_moves(before, seed) {
    repaired = repair(before, move.apply(before, leaves_link))
    for link in before.links() {
      if repaired.target(link) == before.target(link) { continue }
      named = named_entries(before, link)
      links = named.filter(id => before.is_link(id))
      way = links + links.filter_map(id => destination(before, id)) + named[named.size - 1..]
      moving = way.count(id => before.holds(move.entry, id))
      if 0 < moving < way.size { continue }
      expect named_entries(repaired, link).filter(id => repaired.is_link(id)) == links
    }
  }
}

test "no link gets a repair that it could do without after a merge" (seed: u64, leaves_link: Bool) {
  for (before, merge) in some_merges(twinned_tree(seed), seed) {
    moved = merge.apply(before, leaves_link)
    repaired = repair(before, moved)
    for link in before.links().filter(id => moved.has(id)) {
      var without = copy repaired
      without.retarget(link, moved.target(link))
      expect is_astray(before, without, link) == (repaired.target(link) != moved.target(link))
    }
  }
}
