// Writes moves and their repairs as a shell script, for GNU coreutils.
import shlex { quote }
import ./file_tree { Id, Tree }
import ./merges { Merge }
import ./moves { Move }
import ./preview { Preview }

const checks_source: Str = embed "shell/checks.sh"
const merge_checks_source: Str = embed "shell/merge_checks.sh"
const own_tools_source: Str = embed "shell/own_tools.sh"

const common_checks = compact(checks_source)
const merge_checks = compact(merge_checks_source)
const own_tools = compact(own_tools_source)

// Drops the comments and puts each paragraph on one line, so that a script's opening is short.
fn compact(shell: Str) -> List<Text> {
  var lines = List<Text>()
  for paragraph in shell.split_text("\n\n") {
    code = paragraph.lines().map(line => line.trim()).filter(line => not line.starts_with("#"))
    if not code.is_empty() { lines.push(code.join(" ")) }
  }

  lines
}

// What one move adds to a script.
pub data Section { commands: List<Text>, changed_paths: List<Text>, is_merge: Bool }

pub fn section(preview: Preview, with_repairs: Bool) -> Section {
  Section {
    commands: commands(preview, with_repairs),
    changed_paths: changed_paths(preview, with_repairs),
    is_merge: preview.change is :merge(_),
  }
}

pub fn write(sections: [Section]) -> Text {
  var lines: List<Text> = [
    "#!/bin/sh",
    "# Run this script only once. A second run can undo or repeat its moves.",
  ]
  lines += common_checks
  if sections.any(it => it.is_merge) { lines += merge_checks }
  lines += guard_own_tools(sections.flat_map(it => it.changed_paths))
  lines.push("")
  for it in sections { lines += it.commands }
  lines.join("\n") + "\n"
}

// No path has two slashes in a row. They're all in one word, since bash is slow with a long list.
fn guard_own_tools(paths: [Text]) -> List<Text> {
  [
    "# If its moves could carry off the tools that it runs, this script runs spares of them.",
    "changes={quote("// {paths.join(" // ")} //")}",
  ] + own_tools
}

// A move can only harm a path whose way comes to one of these.
fn changed_paths(preview: Preview, with_repairs: Bool) -> List<Text> {
  dropped = if preview.change is :merge(merge) { merge.dropped_links(preview.before) } else { [] }
  changed = [preview.change.source()] + dropped + preview.repairs_made(with_repairs)
  changed.map(id => ".{preview.before.path(id)}")
}

// The real tree may differ from the listing, and `mv` and `ln` would replace what they found there,
// or follow a link out of the tree. So all that a move touches is checked before any of it changes.
fn commands(preview: Preview, with_repairs: Bool) -> List<Text> {
  own = match preview.change {
    :move(move) => move_part(preview, move)
    :merge(merge) => merge_part(preview, merge)
  }

  repaired = preview.repairs_made(with_repairs)
  touched = Set.of(own.touched + repaired).keys()
  var lines = own.checks + touched.map(id => entry_check(preview.before, id)) + own.actions
  if preview.link_left_behind() is some(link) { lines.push(link_command(preview.moved, link)) }
  lines + repaired.map(link => link_command(preview.ticked(), link))
}

// What's particular to a move or to a merge. `touched` has the entries that must be as listed.
type Part { checks: List<Text>, touched: List<Id>, actions: List<Text> }

fn move_part(preview: Preview, move: Move) -> Part {
  (entry, moved) = (move.entry, preview.moved)
  var actions = List<Text>()
  if not move.new_folders.is_empty() {
    actions.push("mkdir -p {operand(moved, moved.parent(entry))}")
  }

  actions.push(move_command(preview, entry))
  Part { checks: ["vacant {operand(moved, entry)}"], touched: [entry], actions }
}

// Only links are given to `rm`, and `rmdir` takes only an empty folder.
fn merge_part(preview: Preview, merge: Merge) -> Part {
  (before, moved) = (preview.before, preview.moved)
  (folders, dropped) = (merge.merged_folders(before), merge.dropped_links(before))
  entries = merge.moved_entries(before)
  var names: Map<Id, Text> = Map.of(folders, folder => (folder, "/"))
  for id in merge.emptied_entries(before) { names[before.parent(id)].add("{before.name(id)}/") }

  var checks = List<Text>()
  for folder in folders {
    checks.push("only {operand(before, folder)} {quote(names[folder])}")
    checks.push("folder {operand(before, merge.heirs[folder])}")
  }

  // An entry's place is either free, or held by a dropped link, which has its own check.
  for id in entries {
    if before.child(moved.parent(id), before.name(id)) is none {
      checks.push("vacant {operand(moved, id)}")
    }
  }

  Part {
    checks,
    touched: dropped.flat_map(link => [link, merge.heirs[link]]) + entries,
    actions: dropped.map(link => "rm {operand(before, link)}")
      + entries.map(id => move_command(preview, id))
      + folders.reversed().map(folder => "rmdir {operand(before, folder)}"),
  }
}

fn entry_check(tree: Tree, id: Id) -> Text {
  if tree.is_link(id) { "linked {link_operands(tree, id)}" } else { "present {operand(tree, id)}" }
}

fn move_command(preview: Preview, id: Id) -> Text {
  "mv -T {operand(preview.before, id)} {operand(preview.moved, id)}"
}

fn link_command(tree: Tree, link: Id) -> Text { "ln -sfT -- {link_operands(tree, link)}" }

fn link_operands(tree: Tree, link: Id) -> Text {
  "{quote(tree.target(link).text)} {operand(tree, link)}"
}

fn operand(tree: Tree, id: Id) -> Text { quote(".{tree.path(id)}") }
