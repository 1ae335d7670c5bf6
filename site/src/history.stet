// The moves that have been made. They're kept as they were asked for, and replayed on the listing.
import json { Json }
import ./file_tree { Id, Tree }
import ./formats
import ./moves
import ./preview { Preview }
import ./resolver
import ./routes { Route }
import ./script

pub data Request { from: Text, to: Text, leaves_link: Bool, with_repairs: Bool }
pub Request is Json

pub data Made { from: Text, to: Text, repaired: Int, left_astray: Int, commands: List<Text> }
pub data History { tree: Tree, made: List<Made> }

// It stops at a move that's refused, which only happens to work that another version saved.
pub fn replay(start: Tree, requests: [Request]) -> History {
  var history = History { tree: start, made: [] }
  for request in requests {
    entry = saved_source(history.tree, request.from) else break
    move = moves.of_entry(history.tree, entry, request.to) catch _ { break }
    preview = Preview(history.tree, move, request.leaves_link)
    history.made.push(record(preview, request.with_repairs))
    history.tree = if request.with_repairs { preview.repaired } else { preview.moved }
  }

  history
}

// Saved work can have sources that a new move can't, such as `/bin/` for the folder that a link
// leads to, or `run*` with its listing's mark. Each goes on meaning the entry that it moved.
fn saved_source(tree: Tree, from: Str) -> Id? {
  for path in [from, formats.without_mark(from)] {
    if resolver.locate(tree, Route(path).pieces) is :arrives(id) { return id }
  }

  none
}

fn record(preview: Preview, with_repairs: Bool) -> Made {
  Made {
    from: preview.before.path(preview.move.entry),
    to: preview.moved.path(preview.move.entry),
    repaired: if with_repairs { preview.repaired_links().size } else { 0 },
    left_astray: if with_repairs {
      0
    } else {
      preview.effects().count(effect => effect.fate is :breaks | :redirected)
    },
    commands: script.commands(preview, with_repairs),
  }
}

pub fn History.script(self) -> Text { script.write(@made.flat_map(made => made.commands)) }
