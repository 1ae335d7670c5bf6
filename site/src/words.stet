// The sentences that explain what the resolver did.
import ./file_tree { Id, Tree }
import ./linux { max_links }
import ./resolver { Outcome, Trail }

pub fn kind_noun(tree: Tree, id: Id) -> Str {
  match tree.entries[id].kind {
    :folder => "folder"
    :file => "file"
    :link(_) => "link"
  }
}

// The path that a trail arrives at, or else why it doesn't.
pub fn ending(tree: Tree, outcome: Outcome) -> Text {
  match outcome {
    :arrives(id) => tree.path(id)
    :missing(folder, name) => "There's no “{name}” in {tree.path(folder)}"
    :not_a_folder(id) => "{tree.path(id)} is a file, and not a folder"
    :loops(link) => "{tree.path(link)} leads back to itself"
    :too_many_links => "Linux gives up after {max_links} links"
  }
}

pub fn verdict(tree: Tree, trail: Trail) -> Text {
  match trail.outcome {
    :arrives(id) if trail.links_met == 0 => "Goes straight to the {kind_noun(tree, id)}"
    :arrives(id) =>
      "Leads, in {trail.links_met.with_noun("hop", "hops")}, to the {kind_noun(tree, id)}"
    :missing(_, _) | :not_a_folder(_) => "Comes to a dead end"
    :loops(_) => "Goes round in a loop"
    :too_many_links => "Crosses too many links"
  }
}
