// Writes moves and their repairs as a shell script, for GNU coreutils.
import shlex { quote }
import ./file_tree { Id, Tree }
import ./preview { Preview }

// ROOT has no default, so that a script that's run by accident changes nothing.
const opening: List<Text> = [
  "#!/bin/sh",
  "set -eu",
  `cd "${ROOT:?set it to the top of the tree}"`,
  `vacant() { if [ -e "$1" ] || [ -L "$1" ]; then echo "$1 is in the way" >&2; exit 1; fi; }`,
]

pub fn write(commands: [Text]) -> Text { (opening + [""] + commands).join("\n") + "\n" }

pub fn commands(preview: Preview, with_repairs: Bool) -> List<Text> {
  (move, moved) = (preview.move, preview.moved)
  place = operand(moved, move.entry)

  // The real tree may have more in it than the listing did, and `mv` would replace that.
  var lines: List<Text> = ["vacant {place}"]
  if not move.new_folders.is_empty() {
    lines.push("mkdir -p {operand(moved, moved.parent(move.entry))}")
  }

  lines.push("mv -T {operand(preview.before, move.entry)} {place}")
  if preview.link_left_behind() is some(link) { lines.push(link_command(moved, link)) }
  if with_repairs {
    for link in preview.repaired_links() { lines.push(link_command(preview.repaired, link)) }
  }

  lines
}

fn link_command(tree: Tree, link: Id) -> Text {
  "ln -sfT -- {quote(tree.target(link).text)} {operand(tree, link)}"
}

fn operand(tree: Tree, id: Id) -> Text { quote(".{tree.path(id)}") }
