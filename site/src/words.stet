// The sentences that explain trails and refusals.
import ./file_tree { Id, Tree }
import ./linux { max_links }
import ./moves { Refusal }
import ./resolver { Outcome, Step, Trail }
import ./routes { Piece }

pub fn kind_noun(tree: Tree, id: Id) -> Str {
  match tree.entries[id].kind {
    :folder => "folder"
    :file => "file"
    :link(_) => "link"
  }
}

pub fn description(tree: Tree, id: Id) -> Text {
  if tree.is_link(id) { "link to {tree.target(id).text}" } else { kind_noun(tree, id) }
}

// The path that a trail arrives at, or else why it doesn't.
pub fn ending(tree: Tree, outcome: Outcome) -> Text {
  match outcome {
    :arrives(id) => tree.path(id)
    :missing(folder, name) => "There's no “{name}” in {tree.path(folder)}"
    :not_a_folder(id) => "{tree.path(id)} is a file, and not a folder"
    :loops(link) => "{tree.path(link)} leads back to itself"
    :too_many_links => "Linux gives up after {max_links} links"
  }
}

pub fn verdict(tree: Tree, trail: Trail) -> Text {
  match trail.outcome {
    :arrives(id) if trail.links_met == 0 => "Goes straight to the {kind_noun(tree, id)}"
    :arrives(id) =>
      "Leads, in {trail.links_met.with_noun("hop", "hops")}, to the {kind_noun(tree, id)}"
    :missing(_, _) | :not_a_folder(_) => "Comes to a dead end"
    :loops(_) => "Goes round in a loop"
    :too_many_links => "Crosses too many links"
  }
}

pub fn explain(tree: Tree, trail: Trail, index: Size) -> Text {
  (step, earlier) = (trail.steps[index], trail.steps[..index])
  match step.action {
    :walk(piece) => explain_walk(tree, step, piece, earlier)
    :follow => explain_link(tree, step.at, earlier)
    :finish(link) => "That's where {tree.name(link)} leads."
    :stop(_) => explain_stop(tree, trail.outcome)
  }
}

fn explain_walk(tree: Tree, step: Step, piece: Piece, earlier: [Step]) -> Str {
  match piece {
    :root => if step.open.is_empty() { "Start at the root." } else { "Jump to the root." }
    :here => "Stay in this folder."
    :up if step.climbs_out => "The root is its own parent."
    :up if earlier.last()?.action is some(:finish(_)) =>
      "Go up from where the link led, not back over it."
    :up => "Go up."
    :name(_) => if tree.is_folder(step.at) { "Go in." } else { "A file." }
  }
}

fn explain_link(tree: Tree, link: Id, earlier: [Step]) -> Text {
  if earlier.any(step => step.action == :finish(link)) {
    "The same link again. It's no loop, since the earlier crossing is over."
  } else if tree.target(link).is_absolute() {
    "An absolute link, so it's read from the root."
  } else {
    "A relative link, so it's read from {tree.path(tree.parent(link))}, the folder that holds it."
  }
}

fn explain_stop(tree: Tree, outcome: Outcome) -> Text {
  match outcome {
    :loops(link) => "A loop: this is {tree.path(link)} again, and it's still being followed."
    else => ending(tree, outcome)
  }
}

pub fn refusal(tree: Tree, reason: Refusal) -> Text {
  match reason {
    :no_source(outcome) => "There's nothing there to move. {ending(tree, outcome)}."
    :slash_after_link(link) =>
      "A link can't be moved with a slash after it. {ways_to_name(tree, link)}."
    :ends_in_dots => "A path that ends in “.” or “..” can't be moved."
    :is_root => "The root can't be moved."
    :no_destination(outcome) => "That destination can't be reached. {ending(tree, outcome)}."
    :into_itself => "A folder can't be moved into itself."
    :already_there => "It's already there."
    :taken(id) => "The {kind_noun(tree, id)} {tree.path(id)} is in the way, and a move here never replaces or merges anything."
    :source_not_a_folder(id) =>
      "Only a real folder can be merged, and {tree.path(id)} is a {kind_noun(tree, id)}."
    :merges_into_itself => "A folder can't be merged into itself, or into one that's inside it."
    :conflicts(all) =>
      "This merge can't be made, because of {all.size.with_noun("conflict", "conflicts")}."
  }
}

fn ways_to_name(tree: Tree, link: Id) -> Text {
  for_link = "Write {tree.path(link)} for the link"
  if resolver.destination(tree, link) is some(end) and tree.is_folder(end) {
    "{for_link}, or {tree.path(end)} for the folder that it leads to"
  } else {
    for_link
  }
}
