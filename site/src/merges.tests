import ./helpers { lines_of, some_merges, tree_of, twinned_tree }

fn merged(lines: [Str], from: Str, to: Str, leaves_link: Bool = false) -> List<Text> {
  tree = tree_of(lines)
  lines_of(read(tree, from, to).apply(tree, leaves_link))
}

fn dropped(lines: [Str], from: Str, to: Str) -> List<Text> {
  tree = tree_of(lines)
  read(tree, from, to).dropped_links(tree).map(link => tree.path(link))
}

fn conflicts_of(lines: [Str], from: Str, to: Str) -> List<Text> {
  tree = tree_of(lines)
  _ = read(tree, from, to) catch :conflicts(all) {
    return all.map(conflict => "{tree.path(conflict.ours)} {tree.path(conflict.theirs)}")
  }

  []
}

test "two real folders are merged, and any other folder moves whole" {
  lines = ["a/doc/x", "a/new/deep/z", "a/empty/", "b/doc/y", "b/empty/"]
  expect merged(lines, "/a", "/b") == [
    "/b/", "/b/doc/", "/b/doc/x", "/b/doc/y", "/b/empty/", "/b/new/", "/b/new/deep/",
    "/b/new/deep/z",
  ]

  tree = tree_of(lines)
  merge = read(tree, "/a/", "/b")
  expect merge.moved_entries(tree).map(id => tree.path(id)) == ["/a/doc/x", "/a/new"]
  expect merge.merged_folders(tree).map(id => tree.path(id)) == ["/a", "/a/doc", "/a/empty"]
}

test "a link to the other side's file or folder is dropped, on either side" {
  lines = ["a/d/x", "b/d -> ../a/d", "a/e -> /b/e", "b/e/y", "a/f -> ../b/f", "b/f"]
  expect dropped(lines, "/a", "/b") == ["/a/e", "/a/f", "/b/d"]
  expect merged(lines, "/a", "/b") == ["/b/", "/b/d/", "/b/d/x", "/b/e/", "/b/e/y", "/b/f"]
}

test "of two links to one entry the source's is dropped, unless the other follows it" {
  lines = [
    "opt/v", "etc/vi -> /opt/v", "a/vi -> /etc/vi", "b/vi -> ../a/vi", "a/ed -> /opt/v",
    "b/ed -> ../opt/v",
  ]
  expect dropped(lines, "/a", "/b") == ["/a/ed", "/b/vi"]
  expect merged(lines, "/a", "/b")[..3] == ["/b/", "/b/ed -> ../opt/v", "/b/vi -> /etc/vi"]

  // It may follow it by way of another link, or halfway along its own target.
  expect dropped(["v", "a/l -> /v", "m -> a/l", "b/l -> /m"], "/a", "/b") == ["/b/l"]
  expect dropped(["d/", "a/l -> /d", "b/l -> /a/l/../d"], "/a", "/b") == ["/b/l"]
  expect dropped(["v", "a/l -> /b/l", "b/l -> /v"], "/a", "/b") == ["/a/l"]
}

test "anything else is a conflict, and they're all listed in order of path" {
  lines = ["a/f", "b/f", "a/d/g/", "b/d/g", "a/l -> gone", "b/l -> gone", "a/ok"]
  expect conflicts_of(lines, "/a", "/b") == ["/a/d/g /b/d/g", "/a/f /b/f", "/a/l /b/l"]
  expect conflicts_of(["a/l -> /x", "b/l -> /y", "x", "y"], "/a", "/b") == ["/a/l /b/l"]
  expect conflicts_of(["a/l -> /x", "b/l/f", "x/f"], "/a", "/b") == ["/a/l /b/l"]
  expect conflicts_of(["a/l -> /b/l", "b/l -> /a/l"], "/a", "/b") == ["/a/l /b/l"]
  expect conflicts_of(["a/X11 -> .", "b/X11 -> ."], "/a", "/b") == ["/a/X11 /b/X11"]
}

test "the source may be inside the destination, but nothing may land on it or on its holder" {
  lines = ["usr/local/bin/t", "usr/bin/u"]
  expect merged(lines, "/usr/local", "/usr", leaves_link: true)
    == ["/usr/", "/usr/bin/", "/usr/bin/t", "/usr/bin/u", "/usr/local -> ."]
  expect conflicts_of(lines[..] + ["usr/local/local/"], "/usr/local", "/usr")
    == ["/usr/local/local /usr/local"]
  expect conflicts_of([each("a/b/a/x", "a/b/a -> /a")], "/a/b", "/") == ["/a/b/a /a"]
}

test "a merge needs a real folder, and another outside it that exists" {
  tree = tree_of(["usr/local/bin/t", "usr/bin/u", "bin -> usr/bin"])
  expect read(tree, "/usr", each("/usr/local", "/bin")) fails Refusal.merges_into_itself
  expect read(tree, each("/usr/bin", "/"), "/usr/bin") fails Refusal.merges_into_itself
  expect read(tree, each("/usr/bin/u", "/bin"), "/usr") fails Refusal.source_not_a_folder(_)
  expect read(tree, "/usr/bin", "/new") fails Refusal.no_destination(:missing(_, "new"))
  expect read(tree, "/usr/local", "/bin/u") fails Refusal.no_destination(:not_a_folder(_))
  expect read(tree, "/bin/", "/usr") fails Refusal.slash_after_link(_)
  expect read(tree, "/usr/bin/.", "/usr") fails Refusal.ends_in_dots
  expect read(tree, "/nope", "/usr") fails Refusal.no_source(_)
}

test "a merge gives the listing with the source's paths respelled, less the dropped links" (
  seed: u64,
) {
  for (tree, merge) in some_merges(twinned_tree(seed), seed) {
    from = "{tree.path(merge.source)}/"
    to = "{tree.path(merge.destination)}/".replace("//", "/")
    gone = merge.dropped_links(tree).map(link => "{tree.path(link)} -> {tree.target(link).text}")
    kept = lines_of(tree).filter(line => line != from and not gone.has(line))
    respelled =
      kept.map(line => if line.strip_prefix(from) is some(rest) { to + rest } else { line })
    expect lines_of(merge.apply(tree, false)) == Set.of(respelled).keys().sorted()
  }
}
