// Gives the page's answers to the scripts in test/, as JSON. They ask through test/helpers/page.py.
import io
import json { Json }
import /site/src/file_tree { Kind, Tree }
import /site/src/history { History, Made, Request }
import /site/src/listing
import /site/src/merges
import /site/src/moves
import /site/src/resolver

data Question is Json { listing: Text, moves: List<Request>, sources: List<Text> }

// It's about the tree as the moves leave it.
data Answer is Json {
  entries: Map<Text, Text>,
  lines_left_out: Int,
  endings: Map<Text, Text>,
  entries_moved: List<Text?>,
  made: List<Summary>,
  script: Text,
  last_merge: Plan?,
}

// What the page lists for a merge, whether or not it can be made.
data Plan is Json {
  conflicts: List<List<Text>> = [],
  folders: List<List<Text>> = [],
  dropped: List<List<Text>> = [],
  moved: List<Text> = [],
}

data Summary is Json { from: Text, to: Text, repaired: Int, left_astray: Int }

fn main() {
  questions = json.decode<List<Question>>(io.read_stdin())
  Console.print(json.encode(questions.map(answer)))
}

fn answer(question: Question) -> Answer {
  reading = listing.read(question.listing)
  past = make_all(reading.tree, question.moves)
  tree = past.tree
  var entries = Map<Text, Text>()
  for id, entry in tree.entries {
    if tree.has(id) { entries[tree.path(id)] = description(entry.kind) }
  }

  Answer {
    entries,
    lines_left_out: reading.problems.size,
    endings: Map.of(tree.links(), link => (tree.path(link), ending(tree, link))),
    entries_moved: question.sources.map(source => entry_moved(tree, source)),
    made: past.made.map(summary),
    script: past.script(),
    last_merge: last_merge(reading.tree, question.moves),
  }
}

// Returns none unless the last request is a merge that's accepted, or is refused for conflicts.
fn last_merge(start: Tree, requests: [Request]) -> Plan? {
  request = try requests.last()
  if not request.is_merge { return none }
  tree = make_all(start, requests[..requests.size - 1]).tree
  merge = merges.read(tree, request.from, request.to) catch refusal {
    :conflicts(all) = refusal else return none
    return Plan { conflicts: all.map(conflict => paths(tree, conflict.ours, conflict.theirs)) }
  }

  Plan {
    folders: merge.merged_folders(tree).map(id => paths(tree, id, merge.heirs[id])),
    dropped: merge.dropped_links(tree).map(id => paths(tree, id, merge.heirs[id])),
    moved: merge.moved_entries(tree).map(id => tree.path(id)),
  }
}

fn paths(tree: Tree, id: Size, other: Size) -> List<Text> { [tree.path(id), tree.path(other)] }

// As on the page, a move is made only if it can be previewed.
fn make_all(start: Tree, requests: [Request]) -> History {
  var accepted = List<Request>(), past = history.replay(start, [])
  for request in requests {
    _ = request.preview(past.tree) catch _ { continue }
    accepted.push(request)
    past = history.replay(start, accepted)
  }

  past
}

fn entry_moved(tree: Tree, source: Str) -> Text? {
  move = moves.read(tree, source, "/spare") catch _ { return none }
  tree.path(move.entry)
}

fn summary(made: Made) -> Summary {
  Summary { from: made.from, to: made.to, repaired: made.repaired, left_astray: made.left_astray }
}

fn description(kind: Kind) -> Text {
  match kind {
    :folder => "folder"
    :file => "file"
    :link(target) => "link to {target.text}"
  }
}

fn ending(tree: Tree, link: Size) -> Text {
  match resolver.resolve_link(tree, link).outcome {
    :arrives(id) => tree.path(id)
    :missing(_, _) => "ENOENT"
    :not_a_folder(_) => "ENOTDIR"
    :loops(_) | :too_many_links => "ELOOP"
  }
}
