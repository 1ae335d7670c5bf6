import ./helpers { id_of, tree_of }

test "a path is completed from the folder that it really gets to" {
  tree = tree_of(["bin -> usr/bin", "usr/bin/vi", "usr/bin/vim", "usr/bin/ls"])
  expect complete(tree, "/") == ["/bin", "/usr/"]
  expect complete(tree, "/bin/v") == ["/bin/vi", "/bin/vim"]
  expect complete(tree, "/bin/vi") == ["/bin/vim"]
  expect complete(tree, "/nope/") == []
}

test "what a merge has removed isn't offered" {
  tree = tree_of(["a/x", "b/y"])
  merged = tree.merged(Map.of([("/a", "/b")], ((a, b)) => (id_of(tree, a), id_of(tree, b))))
  expect complete(merged, "/") == ["/b/"] and complete(merged, "/b/") == ["/b/x", "/b/y"]
}
