// Gives the page's answers to test/real_links.py, as JSON.
import io
import json { Json }
import /site/src/file_tree { Kind, Tree }
import /site/src/listing
import /site/src/moves
import /site/src/preview { Preview }
import /site/src/resolver
import /site/src/script

data Question is Json {
  listing: Text,
  sources: List<Text>,
  from: Text,
  to: Text,
  leaves_link: Bool,
}

data Answer is Json {
  entries: Map<Text, Text>,
  lines_left_out: Int,
  endings: Map<Text, Text>,
  entries_moved: List<Text?>,
  script: Text,
}

fn main() {
  questions = json.decode<List<Question>>(io.read_stdin())
  Console.print(json.encode(questions.map(answer)))
}

fn answer(question: Question) -> Answer {
  reading = listing.read(question.listing)
  tree = reading.tree
  var entries = Map<Text, Text>()
  for id, entry in tree.entries { entries[tree.path(id)] = description(entry.kind) }

  Answer {
    entries,
    lines_left_out: reading.problems.size,
    endings: Map.of(tree.links(), link => (tree.path(link), ending(tree, link))),
    entries_moved: question.sources.map(source => entry_moved(tree, source)),
    script: script_for(tree, question),
  }
}

fn entry_moved(tree: Tree, source: Str) -> Text? {
  move = moves.read(tree, source, "/spare") catch _ { return none }
  tree.path(move.entry)
}

// The script is empty if the move is refused.
fn script_for(tree: Tree, question: Question) -> Text {
  move = moves.read(tree, question.from, question.to) catch _ { return "" }
  script.write(script.commands(Preview(tree, move, question.leaves_link), true))
}

fn description(kind: Kind) -> Text {
  match kind {
    :folder => "folder"
    :file => "file"
    :link(target) => "link to {target.text}"
  }
}

fn ending(tree: Tree, link: Size) -> Text {
  match resolver.resolve_link(tree, link).outcome {
    :arrives(id) => tree.path(id)
    :missing(_, _) => "ENOENT"
    :not_a_folder(_) => "ENOTDIR"
    :loops(_) | :too_many_links => "ELOOP"
  }
}
