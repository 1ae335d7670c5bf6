// Writes moves and their repairs as a shell script, for GNU coreutils.
import shlex { quote }
import ./file_tree { Id, Tree }
import ./preview { Preview }

// ROOT has no default, so that a script that's run by accident changes nothing.
const opening: List<Text> = [
  "#!/bin/sh",
  "# Run this script only once. A second run can undo or repeat its moves.",
  "set -eu",
  `CDPATH= cd -P -- "${ROOT:?set it to the top of the tree}"`,
  `stop() { printf '%s\n' "$1" >&2; exit 1; }`,
  `direct() { [ ! -L "$1" ] || stop "$1 is a link"; [ "$1" = . ] || direct "${1%/*}"; }`,
  `vacant() { direct "${1%/*}"; [ ! -e "$1" ] && [ ! -L "$1" ] || stop "$1 is in the way"; }`,
  `present() { direct "$1"; [ -e "$1" ] || stop "$1 is missing"; }`,
  // The dots keep the shell from dropping a newline at the end of a target.
  `linked() { direct "${2%/*}"; [ "$(readlink -n "$2" && echo .)" = "$1." ] || stop "$2 isn't a link to $1"; }`,
]

pub fn write(commands: [Text]) -> Text { (opening + [""] + commands).join("\n") + "\n" }

pub fn commands(preview: Preview, with_repairs: Bool) -> List<Text> {
  repaired_links: List<Id> = if with_repairs { preview.repaired_links() } else { [] }
  checks(preview, repaired_links) + changes(preview, repaired_links)
}

// The real tree may differ from the listing, and `mv` and `ln` would replace what they found there,
// or follow a link out of the tree. So all that a move touches is checked before any of it changes.
fn checks(preview: Preview, repaired_links: [Id]) -> List<Text> {
  entry = preview.change.source()
  touched = [entry] + repaired_links.filter(link => link != entry)
  ["vacant {operand(preview.moved, entry)}"] + touched.map(id => entry_check(preview.before, id))
}

fn entry_check(tree: Tree, id: Id) -> Text {
  if tree.is_link(id) { "linked {link_operands(tree, id)}" } else { "present {operand(tree, id)}" }
}

fn changes(preview: Preview, repaired_links: [Id]) -> List<Text> {
  :move(move) = preview.change else panic("a merge can't be asked for yet")
  moved = preview.moved
  var lines = List<Text>()
  if not move.new_folders.is_empty() {
    lines.push("mkdir -p {operand(moved, moved.parent(move.entry))}")
  }

  lines.push("mv -T {operand(preview.before, move.entry)} {operand(moved, move.entry)}")
  if preview.link_left_behind() is some(link) { lines.push(link_command(moved, link)) }
  lines + repaired_links.map(link => link_command(preview.repaired, link))
}

fn link_command(tree: Tree, link: Id) -> Text { "ln -sfT -- {link_operands(tree, link)}" }

fn link_operands(tree: Tree, link: Id) -> Text {
  "{quote(tree.target(link).text)} {operand(tree, link)}"
}

fn operand(tree: Tree, id: Id) -> Text { quote(".{tree.path(id)}") }
