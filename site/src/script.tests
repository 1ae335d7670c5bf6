import ./helpers { tree_of }
import ./moves

test "the commands check the disk, make the folders, move, leave a link and then repair" {
  tree = tree_of(["my app/conf -> ../$conf", "$conf"])
  preview = Preview(tree, :move(moves.read(tree, "/my app", "/opt/app")), true)
  lines = commands(preview, true)
  expect lines == [
    "vacant ./opt/app",
    "present './my app'",
    "linked '../$conf' './my app/conf'",
    "mkdir -p ./opt",
    "mv -T './my app' ./opt/app",
    "ln -sfT -- opt/app './my app'",
    "ln -sfT -- '../../$conf' ./opt/app/conf",
  ]
  expect commands(preview, false) == lines[..2] + lines[3..6]
}
