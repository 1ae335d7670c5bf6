import ./helpers { id_of, lines_of, tree_of }

test "an entry is found by its folder and its name" {
  var tree = Tree()
  usr = tree.add(root, "usr", :folder) else panic("the tree is empty")
  link = tree.add(usr, "lib64", :link(Route("lib"))) else panic("the folder is empty")
  expect tree.child(usr, "lib64") == link and tree.child(root, "lib64") is none
  expect tree.path(link) == "/usr/lib64" and tree.path(root) == "/"
  expect tree.links() == [link] and tree.target(link).text == "lib"
  expect tree.add(usr, "lib64", :file) is none
}

test "a merge removes the entries that have heirs, and the rest keep their ids" {
  before = tree_of(["a/d/deep/x", "a/f", "b/c/d/y", "b/c/f -> /a/f"])
  heirs = Map.of(
    [("/a", "/b/c"), ("/a/d", "/b/c/d"), ("/b/c/f", "/a/f")],
    ((path, heir)) => (id_of(before, path), id_of(before, heir)),
  )
  tree = before.merged(heirs)
  expect lines_of(tree)
    == ["/b/", "/b/c/", "/b/c/d/", "/b/c/d/deep/", "/b/c/d/deep/x", "/b/c/d/y", "/b/c/f"]
  expect tree.child(root, "a") is none and tree.links() == []

  file = id_of(before, "/a/f")
  expect tree.child(id_of(before, "/b/c"), "f") == file
  expect tree.successor(id_of(before, "/b/c/f")) == file and tree.successor(file) == file
}
