// Where a walk has got to after some of its steps, for playing a trail back.
import ./file_tree { Id, Tree, root }
import ./resolver { Step }
import ./routes { Piece }

// `depth` counts the links that were open when the piece joined the path.
pub data Waiting { piece: Piece, depth: Size }
pub data Progress { at: Id, waiting: List<Waiting> }

pub fn after(tree: Tree, pieces: [Piece], steps: [Step]) -> Progress {
  var at = root, waiting = pieces.map(piece => Waiting { piece, depth: 0 })
  for step in steps {
    match step.action {
      :walk(_) => {
        _ = waiting.remove(0)
        at = step.at
      }
      :follow => {
        target =
          tree.target(step.at).pieces.map(piece => Waiting { piece, depth: step.open.size + 1 })
        waiting = target + waiting[1..]
      }
      :finish(_) | :stop(_) => continue
    }
  }

  Progress { at, waiting }
}
