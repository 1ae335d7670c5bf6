import ./helpers { id_of, tangled_tree, tree_of }

test "a folder's visitors end there, pass through it or start in it" {
  tree =
    tree_of(["d/f", "d/near -> f", "d/lost -> nope", "d/away -> /g", "g", "to -> d", "by -> to/f"])
  visitors = Survey(tree).visitors(tree, id_of(tree, "/d"))
  expect visitors.map(it => (tree.path(it.link), it.visit, it.via)) == [
    ("/to", :ends, none),
    ("/by", :passes, id_of(tree, "/to")),
    ("/d/lost", :starts, none),
    ("/d/near", :starts, none),
  ]
}

test "if renaming an entry harms a link, that link is among its visitors" (seed: u64) {
  tree = tangled_tree(seed)
  survey = Survey(tree)
  for entry in 1..tree.entries.size {
    var renamed = copy tree
    renamed.rename(entry, tree.parent(entry), "renamed")
    listed = survey.visitors(tree, entry).map(visitor => visitor.link)
    for link in tree.links() {
      is_same = resolver.destination(renamed, link) == resolver.destination(tree, link)
      expect is_same or listed.has(link)
    }
  }
}
