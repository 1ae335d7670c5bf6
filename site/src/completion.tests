import ./helpers { tree_of }

test "a path is completed from the folder that it really gets to" {
  tree = tree_of(["bin -> usr/bin", "usr/bin/vi", "usr/bin/vim", "usr/bin/ls"])
  expect complete(tree, "/") == ["/bin", "/usr/"]
  expect complete(tree, "/bin/v") == ["/bin/vi", "/bin/vim"]
  expect complete(tree, "/bin/vi") == ["/bin/vim"]
  expect complete(tree, "/nope/") == []
}
