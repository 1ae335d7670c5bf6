import ./helpers { id_of, lines_of, tree_of }

fn sample() -> Tree {
  tree_of(["app/data/", "app/run", "usr/lib/", "lib -> usr/lib", "gone -> x"])
}

fn lands_at(from: Str, to: Str) -> Text {
  move = read(sample(), from, to)
  move.apply(sample(), false).path(move.entry)
}

test "a move goes into a folder that exists, and otherwise gives a new name" {
  expect lands_at("/app", "/usr") == "/usr/app"
  expect lands_at("/app", "/usr/tool") == "/usr/tool"
  expect lands_at("/app/run", "/") == "/run"
}

test "missing folders are made, and a slash at the end asks for one" {
  expect lands_at("/app", "/opt/acme/tool") == "/opt/acme/tool"
  expect lands_at("/app", "/opt/") == "/opt/app"
}

test "a link is followed in the destination, but moved itself as the source" {
  expect lands_at("/app", "/lib") == "/usr/lib/app"
  expect lands_at("/app", "/lib/../tool") == "/usr/tool"
  expect read(sample(), "/lib", "/app").entry == id_of(sample(), "/lib")
}

test "a move that would lose something, or makes no sense, is refused" {
  tree = sample()
  expect read(tree, "/nope", "/usr") fails Refusal.no_source(:missing(0, "nope"))
  expect read(tree, "/", "/usr") fails Refusal.is_root
  expect read(tree, "/app", "/nope/../x") fails Refusal.no_destination(_)
  expect read(tree, "/app", "/app/data") fails Refusal.into_itself
  expect read(tree, "/usr", "/lib/x") fails Refusal.into_itself
  expect read(tree, "/app", "/app") fails Refusal.already_there
  expect read(tree, "/app/run", "/app") fails Refusal.already_there
  expect read(tree, "/lib", "/app/run") fails Refusal.taken(_)
  expect read(tree, "/app", "/gone") fails Refusal.taken(_)
  expect read(tree, "/app", "/gone/deeper") fails Refusal.taken(_)
}

test "a slash doesn't turn a link into its folder, and a source can't end in dots" {
  tree = sample()
  expect read(
    tree,
    each("/lib/", "lib//", "/gone/", "/app/../lib/"),
    "/x",
  ) fails Refusal.slash_after_link(_)
  expect read(
    tree,
    each("/app/.", "/app/./", "/app/data/..", "/lib/.", "."),
    "/x",
  ) fails Refusal.ends_in_dots
  expect read(tree, "/app/run/", "/x") fails Refusal.no_source(:not_a_folder(_))
  expect lands_at(each("/usr/lib/", "/lib/../lib//"), "/app") == "/app/lib"
}

test "a link can be left behind" {
  tree = tree_of(["var/run/pid"])
  moved = read(tree, "/var/run", "/").apply(tree, true)
  expect lines_of(moved) == ["/run/", "/run/pid", "/var/", "/var/run -> ../run"]
}
