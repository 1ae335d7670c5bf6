import ./helpers { disk_around, id_of, tangled_tree, tree_of }
import ./routes { Route }

fn ending(tree: Tree, path: Str) -> Text {
  match resolve(tree, Route(path).pieces).outcome {
    :arrives(id) => tree.path(id)
    :missing(folder, name) => "no {name} in {tree.path(folder)}"
    :not_a_folder(id) => "{tree.path(id)} is a file"
    :loops(link) => "loop at {tree.path(link)}"
    :too_many_links => "too many"
  }
}

test "a relative link is read from the folder that really holds it" {
  tree = tree_of(["bin -> usr/bin", "usr/bin/tool -> ../lib/tool", "usr/lib/tool", "lib/tool"])
  expect ending(tree, "/bin/tool") == "/usr/lib/tool"
  expect ending(tree, "/bin/..") == "/usr"
}

test "crossing one link twice is no loop" {
  tree = tree_of(["bin/X11 -> .", "bin/xterm", "term -> bin/X11/X11/xterm"])
  expect ending(tree, "/bin/X11/X11/X11/xterm") == "/bin/xterm"
  expect ending(tree, "/term") == "/bin/xterm"
}

test "a loop is reported at a link that's part of it" {
  tree = tree_of(["self -> self", "a -> b", "b -> a", "way_in -> b/x", "grows -> grows/x"])
  expect ending(tree, "/self") == "loop at /self"
  expect ending(tree, "/way_in") == "loop at /b"
  expect ending(tree, "/grows") == "loop at /grows"
}

test "a dead end says where the trail gave out" {
  tree = tree_of(["etc/hosts", "gone -> etc/nope/../hosts", "slash -> etc/hosts/"])
  expect ending(tree, "/gone") == "no nope in /etc"
  expect ending(tree, "/slash") == "/etc/hosts is a file"
  expect ending(tree, "/etc/hosts/..") == "/etc/hosts is a file"
  expect ending(tree, "/../../etc/") == "/etc"
}

test "forty links are followed, and the forty-first isn't" {
  lines = List.filled_by(41, n => "{n + 1} -> {n}") + ["0"]
  tree = tree_of(lines.map(line => line[..]))
  expect ending(tree, "/40") == "/0"
  expect ending(tree, "/41") == "too many"
}

test "the trail has each step, with the links that were open at it" {
  tree = tree_of(["bin -> usr/bin", "usr/bin/ls"])
  bin = id_of(tree, "/bin")
  steps = resolve(tree, Route("/bin/ls").pieces).steps
  expect steps.map(step => (step.action, tree.path(step.at), step.open)) == [
    (:walk(:root), "/", []),
    (:follow, "/bin", []),
    (:walk(:name("usr")), "/usr", [bin]),
    (:walk(:name("bin")), "/usr/bin", [bin]),
    (:finish(bin), "/usr/bin", []),
    (:walk(:name("ls")), "/usr/bin/ls", []),
  ]
}

// A second opinion, which works on text alone: it pastes each target into what's left of the path.
fn plain_realpath(tree: Tree, path: Str) -> Text? {
  var kinds = Map<Text, file_tree.Kind>()
  for id, entry in tree.entries {
    kinds[if id == root { "" } else { tree.path(id) }] = entry.kind
  }

  var done = "", left: Text? = path, links = 0
  while copy left is some(text) {
    (word, rest) = text.cut('/')
    left = rest
    if kinds.get(done) is not some(:folder) { return none }
    if word == "" or word == "." { continue }
    if word == ".." {
      done = copy done.cut_last('/').0
      continue
    }

    if try kinds.get("{done}/{word}") is :link(target) {
      links += 1
      if links > 40 { return none }
      if target.text.starts_with("/") { done = "" }
      left = if rest is some(more) { "{target.text}/{more}" } else { target.text }
    } else {
      done = "{done}/{word}"
    }
  }

  if done.is_empty() { "/" } else { done }
}

test "every link ends where a plain realpath says it does" (seed: u64) {
  tree = tangled_tree(seed)
  for link in tree.links() {
    found = resolve_link(tree, link).outcome.destination()
    expect found.map(id => tree.path(id)) == plain_realpath(tree, tree.path(link))
    expect found == resolve(tree, Route(tree.path(link)).pieces).outcome.destination()
  }
}

test "a trail climbs out just if it would leave a top that's only a folder" (seed: u64) {
  tree = tangled_tree(seed)
  disk = disk_around(tree)
  for link in tree.links() {
    real_steps = resolve_link(disk, id_of(disk, "/top{tree.path(link)}")).steps
    leaves = real_steps.any(step => step.action == :walk(:up) and step.at == root)
    expect resolve_link(tree, link).climbs_out() == leaves
  }
}
