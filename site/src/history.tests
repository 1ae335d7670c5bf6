import ./helpers { lines_of, tree_of }

fn skipping(lines: [Str], from: Str, to: Str, skipped: [Text]) -> History {
  replay(tree_of(lines), [Request { from, to, leaves_link: false, with_repairs: true, skipped }])
}

fn counts(past: History) -> List<(Int, Int)> {
  past.made.map(made => (made.repaired, made.left_astray))
}

test "a skipped link keeps its target, and still moves with its folder" {
  past = skipping(["d/l -> ../f", "d/m -> ../f", "f"], "/d", "/x/y", ["/d/l"])
  expect lines_of(past.tree) == ["/f", "/x/", "/x/y/", "/x/y/l -> ../f", "/x/y/m -> ../../f"]
  expect counts(past) == [(1, 1)]
}

test "a saved move's repair goes round a skipped link, and brings back the links that need it" {
  past = skipping(["d/l -> ../f", "f", "top -> d/l", "way -> top"], "/d", "/x/y", ["/d/l"])
  expect lines_of(past.tree) == ["/f", "/top -> f", "/way -> top", "/x/", "/x/y/", "/x/y/l -> ../f"]
  expect counts(past) == [(1, 1)]
}

test "a skipped path that names no repair changes nothing" {
  lines = ["f", "l -> f", "lost -> gone"]
  past = skipping(lines, "/f", "/g", ["/", "/f", "/lost", "/nothing", ""])
  expect lines_of(past.tree) == ["/g", "/l -> g", "/lost -> gone"] and counts(past) == [(1, 0)]
  expect past.script() == skipping(lines, "/f", "/g", []).script()
}

const expected_script: Str = embed "shell/expected.txt"

test "a whole script is as expected, and only one with a merge has the checks for that" {
  tree = tree_of(["a/f", "b/", "l -> a/f"])
  merge = Request { from: "/a", to: "/b", leaves_link: false, with_repairs: true, is_merge: true }
  move = Request { from: "/b/f", to: "/g", leaves_link: false, with_repairs: true }
  expect replay(tree, [merge, move]).script() == expected_script
  expect not replay(tree, [Request { ..merge, is_merge: false }]).script().contains("only()")
}
