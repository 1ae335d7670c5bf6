// Gives the page's answers to test/real_links.py, as JSON.
import io
import json { Json }
import /site/src/file_tree { Tree }
import /site/src/listing
import /site/src/moves
import /site/src/preview { Preview }
import /site/src/resolver
import /site/src/script

data Question is Json { listing: Text, from: Text, to: Text, leaves_link: Bool }
data Answer is Json { endings: Map<Text, Text>, script: Text }

fn main() {
  questions = json.decode<List<Question>>(io.read_stdin())
  Console.print(json.encode(questions.map(answer)))
}

// The script is empty if the move is refused.
fn answer(question: Question) -> Answer {
  tree = listing.read(question.listing).tree
  endings = Map.of(tree.links(), link => (tree.path(link), ending(tree, link)))
  move = moves.read(tree, question.from, question.to) catch _ {
    return Answer { endings, script: "" }
  }

  preview = Preview(tree, move, question.leaves_link)
  Answer { endings, script: script.write(script.commands(preview, true)) }
}

fn ending(tree: Tree, link: Size) -> Text {
  match resolver.resolve_link(tree, link).outcome {
    :arrives(id) => tree.path(id)
    :missing(_, _) => "ENOENT"
    :not_a_folder(_) => "ENOTDIR"
    :loops(_) | :too_many_links => "ELOOP"
  }
}
