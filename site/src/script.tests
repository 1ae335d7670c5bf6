import ./helpers { id_of, tree_of }
import ./moves

test "the commands check the disk, make the folders, move, leave a link and then repair" {
  tree = tree_of(["my app/conf -> ../$conf", "$conf"])
  preview = Preview(tree, :move(moves.read(tree, "/my app", "/opt/app")), true)
  lines = commands(preview, true)
  expect lines == [
    "vacant ./opt/app",
    "present './my app'",
    "linked '../$conf' './my app/conf'",
    "mkdir -p ./opt",
    "mv -T './my app' ./opt/app",
    "ln -sfT -- opt/app './my app'",
    "ln -sfT -- '../../$conf' ./opt/app/conf",
  ]
  expect commands(preview, false) == lines[..2] + lines[3..6]
}

test "a merge checks everything first, and then drops, moves and removes the emptied folders" {
  tree = tree_of([
    "bin/.my doc/a", "bin/ip -> ../usr/bin/ip", "bin/less", "bin/rc -> ../etc/rc", "etc/rc",
    "usr/bin/.my doc/", "usr/bin/ip", "usr/bin/less -> /bin/less",
  ])
  preview = Preview(tree, :merge(merges.read(tree, "/bin", "/usr/bin")), true)
  lines = commands(preview, true)
  expect lines == [
    "only ./bin '/.my doc/ip/less/rc/'",
    "folder ./usr/bin",
    "only './bin/.my doc' /a/",
    "folder './usr/bin/.my doc'",
    "vacant './usr/bin/.my doc/a'",
    "vacant ./usr/bin/rc",
    "linked ../usr/bin/ip ./bin/ip",
    "present ./usr/bin/ip",
    "linked /bin/less ./usr/bin/less",
    "present ./bin/less",
    "present './bin/.my doc/a'",
    "linked ../etc/rc ./bin/rc",
    "rm ./bin/ip",
    "rm ./usr/bin/less",
    "mv -T './bin/.my doc/a' './usr/bin/.my doc/a'",
    "mv -T ./bin/less ./usr/bin/less",
    "mv -T ./bin/rc ./usr/bin/rc",
    "rmdir './bin/.my doc'",
    "rmdir ./bin",
    "ln -sfT -- usr/bin ./bin",
    "ln -sfT -- ../../etc/rc ./usr/bin/rc",
  ]
  expect commands(preview, false) == lines[..lines.size - 1]
}

test "a skipped link isn't retargeted, and is checked only if it's moved by name" {
  tree = tree_of(["a/in -> ../f", "f", "u/b/", "mine -> a", "yours -> a"])
  skipped = [id_of(tree, "/a/in"), id_of(tree, "/yours")]
  expect commands(
    Preview(tree, :move(moves.read(tree, "/a", "/u/c")), false, skipped: skipped),
    true,
  )
    == [
      "vacant ./u/c",
      "present ./a",
      "linked a ./mine",
      "mv -T ./a ./u/c",
      "ln -sfT -- u/c ./mine",
    ]

  merge = Preview(tree, :merge(merges.read(tree, "/a", "/u/b")), false, skipped: skipped)
  expect commands(merge, true) == [
    "only ./a /in/",
    "folder ./u/b",
    "vacant ./u/b/in",
    "linked ../f ./a/in",
    "linked a ./mine",
    "mv -T ./a/in ./u/b/in",
    "rmdir ./a",
    "ln -sfT -- u/b ./mine",
  ]
}
