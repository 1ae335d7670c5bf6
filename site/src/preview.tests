import ./helpers { id_of, some_moves, tangled_tree, tree_of }
import ./routes { Route }

fn preview_of(lines: [Str], from: Str, to: Str) -> Preview {
  tree = tree_of(lines)
  Preview(tree, moves.read(tree, from, to), false)
}

test "each link gets its fate, and those that aren't involved are left out" {
  lines = [
    "a/bin/inner -> tool",
    "a/bin/lost -> ../only_a",
    "a/bin/never -> nothing",
    "a/bin/swapped -> ../both",
    "a/bin/tool",
    "a/both",
    "a/only_a",
    "b/both",
    "hopeful -> b/bin/tool",
    "unrelated -> a/both",
  ]
  preview = preview_of(lines, "/a/bin", "/b")
  expect preview.effects().map(effect => "{preview.before.path(effect.link)} {effect.fate.name}")
    == [
      "/a/bin/swapped redirected",
      "/a/bin/lost breaks",
      "/hopeful revived",
      "/a/bin/inner unharmed",
    ]
  expect preview.repaired_links().map(link => preview.new_target(link) else "")
    == ["../../a/only_a", "../../a/both"]
}

test "a link names the repairs that it relies on" {
  preview = preview_of(["a -> b", "b -> c", "c"], "/c", "/d")
  (a, b) = (id_of(preview.before, "/a"), id_of(preview.before, "/b"))
  expect preview.new_target(a) is none and preview.relies_on(a) == [b]
  expect preview.new_target(b) == "d" and preview.relies_on(b) == []
}

test "no link is repaired without being listed" (seed: u64, leaves_link: Bool) {
  tree = tangled_tree(seed)
  for move in some_moves(tree, seed) {
    preview = Preview(tree, move, leaves_link)
    listed = preview.effects().map(effect => effect.link)
    expect preview.repaired_links().all(link => listed.has(link))
    expect (preview.link_left_behind() is not none) == leaves_link
    if preview.link_left_behind() is some(link) {
      way = Route("{tree.path(tree.parent(move.entry))}/{preview.moved.target(link).text}")
      expect resolver.locate(preview.moved, way.pieces) == :arrives(move.entry)
    }
  }
}
