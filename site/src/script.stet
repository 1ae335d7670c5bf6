// Writes moves and their repairs as a shell script, for GNU coreutils.
import shlex { quote }
import ./file_tree { Id, Tree }
import ./merges { Merge }
import ./moves { Move }
import ./preview { Preview }

// ROOT has no default, so that a script that's run by accident changes nothing.
const opening: List<Text> = [
  "#!/bin/sh",
  "# Run this script only once. A second run can undo or repeat its moves.",
  "set -eu",
  `CDPATH= cd -P -- "${ROOT:?set it to the top of the tree}"`,
  `stop() { printf '%s\n' "$1" >&2; exit 1; }`,
  `direct() { [ ! -L "$1" ] || stop "$1 is a link"; [ "$1" = . ] || direct "${1%/*}"; }`,
  `vacant() { direct "${1%/*}"; [ ! -e "$1" ] && [ ! -L "$1" ] || stop "$1 is in the way"; }`,
  `present() { direct "$1"; [ -e "$1" ] || stop "$1 is missing"; }`,
  // The dots keep the shell from dropping a newline at the end of a target.
  `linked() { direct "${2%/*}"; [ "$(readlink -n "$2" && echo .)" = "$1." ] || stop "$2 isn't a link to $1"; }`,
]

// No name has a slash in it, so `only` is given a folder's names with a slash on each side.
const for_merges: List<Text> = [
  `folder() { present "$1"; [ -d "$1" ] || stop "$1 isn't a folder"; }`,
  `listed() { case $2 in */"${1##*/}"/*) ;; *) [ ! -e "$1" ] && [ ! -L "$1" ] || stop "$1 isn't in the listing" ;; esac; }`,
  `only() { folder "$1"; [ -r "$1" ] || stop "$1 can't be read"; for entry in "$1"/* "$1"/.[!.]* "$1"/..?*; do listed "$entry" "$2"; done; }`,
]

// These run before anything changes. Until something on the way to a tool is changed, that way is
// the same as at the start, so it's enough to look for each move's paths on the disk as it is now.
const for_own_tools: List<Text> = [
  `tools='ln mkdir mv readlink rm rmdir'`,
  `real() (cd -P -- "/.$1/" && printf %s "${PWD%/}/")`,
  `top=$(real "$PWD")`,
  // The name alone rules out most paths, and is quicker to try.
  `changed() { case $changes in *"/${1##*/} //"*) ;; *) return 1 ;; esac; at=$(real "${1%/*}")${1##*/}; [ "$at" != "${at#"$top"}" ] && case $changes in *"// ./${at#"$top"} //"*) ;; *) false ;; esac; }`,
  // Whether the way to $1 comes to something that's changed. A relative $1 is read from $2.
  `exposed() { case $1 in '') return 1 ;; /*) ;; *) set -- "${2-$PWD}/$1" ;; esac; changed "$1" || exposed "${1%/*}" || { [ -L "$1" ] && [ -e "$1" ] && exposed "$(readlink "$1")" "${1%/*}"; }; }`,
  // A tool that's a script needs its interpreter, and so would its spare.
  `interpreter_exposed() { read -r line < "$1" || return; case $line in '#!'*) set -- ${line#??}; exposed "${1-}" ;; *) false ;; esac; }`,
  // Once it's hashed, a tool isn't displaced by one that a move puts earlier on the PATH.
  `any_tool() { for tool in $tools; do hash "$tool" && "$1" "$(command -v "$tool")" && return; done 2>/dev/null; false; }`,
  // A spare has its tool's name, since one program may act as whichever tool it's called as.
  `spare() { from=$(command -v "$1" || command -pv "$1") && { ln -L "$from" "$spares/$1" || command -p cp "$from" "$spares/$1"; } && "$spares/$1" --version; }`,
  `spares_in() { spares=$1/.spare-tools.$$; [ "$1" = "${1#*:}" ] && ! exposed "$1" && command -p mkdir -m 700 "$spares" || return; for tool in $tools; do spare "$tool" || { command -p rm -r "$spares"; return 1; }; done; PATH=$spares:$PATH; trap 'rm -r "$spares"' EXIT; } >/dev/null 2>&1`,
  `! any_tool interpreter_exposed && { ! any_tool exposed || spares_in "${TMPDIR:-/tmp}" || spares_in .; } || stop "This script would move its own tools. Run it from outside that system."`,
]

// `changed` has the `changed_paths` of each move.
pub fn write(commands: [Text], changed: [Text], has_merge: Bool) -> Text {
  helpers = opening + (if has_merge { for_merges } else { [] })
  (helpers + guard_own_tools(changed) + [""] + commands).join("\n") + "\n"
}

// No path has two slashes in a row. They're all in one word, since bash is slow with a long list.
fn guard_own_tools(changed: [Text]) -> List<Text> {
  [
    "# If its moves could carry off the tools that it runs, this script runs spares of them.",
    "changes={quote("// {changed.join(" // ")} //")}",
  ] + for_own_tools
}

// A move can only harm a path whose way comes to one of these.
pub fn changed_paths(preview: Preview, with_repairs: Bool) -> List<Text> {
  dropped = if preview.change is :merge(merge) { merge.dropped_links(preview.before) } else { [] }
  changed = [preview.change.source()] + dropped + preview.repairs_made(with_repairs)
  changed.map(id => ".{preview.before.path(id)}")
}

// The real tree may differ from the listing, and `mv` and `ln` would replace what they found there,
// or follow a link out of the tree. So all that a move touches is checked before any of it changes.
pub fn commands(preview: Preview, with_repairs: Bool) -> List<Text> {
  own = match preview.change {
    :move(move) => move_part(preview, move)
    :merge(merge) => merge_part(preview, merge)
  }

  repaired_links = preview.repairs_made(with_repairs)
  touched = Set.of(own.touched + repaired_links).keys()
  var lines = own.checks + touched.map(id => entry_check(preview.before, id)) + own.changes
  if preview.link_left_behind() is some(link) { lines.push(link_command(preview.moved, link)) }
  lines + repaired_links.map(link => link_command(preview.ticked(), link))
}

// What's particular to a move or to a merge. `touched` has the entries that must be as listed.
type Part { checks: List<Text>, touched: List<Id>, changes: List<Text> }

fn move_part(preview: Preview, move: Move) -> Part {
  (entry, moved) = (move.entry, preview.moved)
  var changes = List<Text>()
  if not move.new_folders.is_empty() {
    changes.push("mkdir -p {operand(moved, moved.parent(entry))}")
  }

  changes.push(move_command(preview, entry))
  Part { checks: ["vacant {operand(moved, entry)}"], touched: [entry], changes }
}

// Only links are given to `rm`, and `rmdir` takes only an empty folder.
fn merge_part(preview: Preview, merge: Merge) -> Part {
  (before, moved) = (preview.before, preview.moved)
  (folders, dropped) = (merge.merged_folders(before), merge.dropped_links(before))
  entries = merge.moved_entries(before)
  var names: Map<Id, Text> = Map.of(folders, folder => (folder, "/"))
  for id in merge.emptied_entries(before) { names[before.parent(id)].add("{before.name(id)}/") }

  var checks = List<Text>()
  for folder in folders {
    checks.push("only {operand(before, folder)} {quote(names[folder])}")
    checks.push("folder {operand(before, merge.heirs[folder])}")
  }

  // An entry's place is either free, or held by a dropped link, which has its own check.
  for id in entries {
    if before.child(moved.parent(id), before.name(id)) is none {
      checks.push("vacant {operand(moved, id)}")
    }
  }

  Part {
    checks,
    touched: dropped.flat_map(link => [link, merge.heirs[link]]) + entries,
    changes: dropped.map(link => "rm {operand(before, link)}")
      + entries.map(id => move_command(preview, id))
      + folders.reversed().map(folder => "rmdir {operand(before, folder)}"),
  }
}

fn entry_check(tree: Tree, id: Id) -> Text {
  if tree.is_link(id) { "linked {link_operands(tree, id)}" } else { "present {operand(tree, id)}" }
}

fn move_command(preview: Preview, id: Id) -> Text {
  "mv -T {operand(preview.before, id)} {operand(preview.moved, id)}"
}

fn link_command(tree: Tree, link: Id) -> Text { "ln -sfT -- {link_operands(tree, link)}" }

fn link_operands(tree: Tree, link: Id) -> Text {
  "{quote(tree.target(link).text)} {operand(tree, link)}"
}

fn operand(tree: Tree, id: Id) -> Text { quote(".{tree.path(id)}") }
