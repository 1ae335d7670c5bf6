test "an entry is found by its folder and its name" {
  var tree = Tree()
  usr = tree.add(root, "usr", :folder) else panic("the tree is empty")
  link = tree.add(usr, "lib64", :link(Route("lib"))) else panic("the folder is empty")
  expect tree.child(usr, "lib64") == link and tree.child(root, "lib64") is none
  expect tree.path(link) == "/usr/lib64" and tree.path(root) == "/"
  expect tree.links() == [link] and tree.target(link).text == "lib"
  expect tree.add(usr, "lib64", :file) is none
}
