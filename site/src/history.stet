// The moves that have been made. They're kept as they were asked for, and replayed on the listing.
import json { Json }
import ./file_tree { Id, Tree }
import ./formats
import ./linux { entry_at }
import ./lookup { entry_named }
import ./merges
import ./moves { Move, Refusal }
import ./preview { Change, Preview }
import ./repairs
import ./routes { pieces_of }
import ./script { Section }

pub data Request {
  from: Text,
  to: Text,
  leaves_link: Bool,
  with_repairs: Bool,
  is_merge: Bool = false,
  // The links whose repairs are skipped, by their paths before the move.
  skipped: List<Text> = [],
}

pub Request is Json

// What the page shows of a move that's being tried.
pub fn Request.preview(self, tree: Tree) -> Preview fails Refusal {
  claim succeeds == (@read(tree) returns _)
  claim if succeeds { identical(result.change, @read(tree)) }
  claim if succeeds {
    identical(result.before, tree) and result.leaves_link == @leaves_link
  }

  claim if succeeds { result.skipped == @skipped_links(tree) }

  Preview(tree, @read(tree), @leaves_link, skipped: @skipped_links(tree))
}

fn Request.skipped_links(self, tree: Tree) -> List<Id> {
  claim every id: Id {
    result.has(id) == (any path in @skipped { entry_at(tree, pieces_of(path)) == id })
  }

  @skipped.filter_map(path => entry_named(tree, path))
}

pub fn Request.read(self, tree: Tree) -> Change fails Refusal {
  claim if succeeds { result.fits(tree) }
  claim if @is_merge {
    succeeds == (merges.read(tree, @from, @to) returns _)
      and if succeeds { identical(result, :merge(merges.read(tree, @from, @to))) }
  } else {
    succeeds == (moves.read(tree, @from, @to) returns _)
      and if succeeds { result == :move(moves.read(tree, @from, @to)) }
  }

  if @is_merge {
    :merge(merges.read(tree, @from, @to))
  } else {
    :move(moves.read(tree, @from, @to))
  }
}

pub data Made {
  from: Text,
  to: Text,
  is_merge: Bool,
  repaired: Int,
  left_astray: Int,
  section: Section,
}

pub data History { tree: Tree, made: List<Made> }

// It stops at a move that's refused, which only happens to work that another version saved.
pub fn replay(start: Tree, requests: [Request]) -> History {
  spec count = result.made.size
  claim count <= requests.size and result.comes_of(start, requests[..count])
  claim count == requests.size or make(result.tree, requests[count]) is none
  claim count == requests.size or not (requests[count].preview(result.tree) returns _)

  var history = History { tree: start, made: [] }
  for index, request in requests {
    // No request is skipped: the history is always that of all those before this one.
    invariant history.made.size == index and history.comes_of(start, requests[..index])

    (tree, made) = make(history.tree, request) else break
    history.made.push(made)
    history.tree = tree
  }

  history
}

// A request that's previewed after some moves, and then added to them, is never left out. It gives
// the very tree that was previewed, and adds that preview's commands to the script.
pub proof fn makes_what_was_previewed(start: Tree, requests: [Request]) {
  require requests.size > 0

  spec count = requests.size - 1
  spec request = requests[count]
  claim if replay(start, requests[..count]) returns past
      and past.made.size == count
      and request.preview(past.tree) returns preview
      and replay(start, requests) returns now {
    identical(now.tree, preview.after(request.with_repairs))
      and now.made == past.made + [record(preview, request.with_repairs)]
  }

  earlier = requests[..count]
  if replay(start, earlier) returns past
      and past.made.size == count
      and replay(start, requests) returns now {
    prove earlier[..count] == earlier and requests[..count + 1] == requests
    if now.made.size < count {
      makes_each_prefix(start, earlier, now.made.size + 1)
      prove earlier[..now.made.size + 1][..now.made.size] == requests[..now.made.size]
    }
  }
}

pub spec fn History.comes_of(self, start: Tree, requests: [Request]) -> Bool {
  make_all(start, requests) is some((tree, made)) and identical(@tree, tree) and @made == made
}

pub spec fn make_all(start: Tree, requests: [Request]) -> (Tree, [Made])? {
  last = requests.last() else return (start, [])
  (before, earlier) = try make_all(start, requests[..requests.size - 1])
  (tree, made) = try make(before, last)
  (tree, earlier + [made])
}

proof fn makes_each_prefix(start: Tree, requests: [Request], count: Int) {
  require 0 <= count <= requests.size and make_all(start, requests) is not none
  claim make_all(start, requests[..count]) is not none

  if count < requests.size {
    makes_each_prefix(start, requests[..requests.size - 1], count)
  }
}

fn make(before: Tree, request: Request) -> (Tree, Made)? {
  claim if request.preview(before) returns shown {
    result is some((tree, made))
      and made == record(shown, request.with_repairs)
      and identical(tree, shown.after(request.with_repairs))
  }

  // A skipped link keeps its old target, even in work that another version saved.
  claim every path in request.skipped {
    if result is some((tree, _)) and entry_at(before, pieces_of(path)) is some(link) {
      tree.entries[link].kind == before.entries[link].kind
    }
  }

  // And each repair that's made reaches the same entry as before, whatever is skipped.
  claim if result is some((tree, _)) { repairs.new_targets_arrive(before, tree) }

  change = try saved_change(before, request)
  preview = Preview(before, change, request.leaves_link, skipped: request.skipped_links(before))
  made = record(preview, request.with_repairs)
  (preview.into_after(request.with_repairs), made)
}

fn saved_change(tree: Tree, request: Request) -> Change? {
  claim if result is some(change) { change.fits(tree) }
  claim if request.read(tree) returns change { result is some(same) and identical(same, change) }

  if not request.is_merge { return :move(try saved_move(tree, request)) }
  :merge(merges.read(tree, request.from, request.to) catch _ { return none })
}

fn saved_move(tree: Tree, request: Request) -> Move? {
  claim if result is some(move) { move.fits(tree) }
  claim if moves.read(tree, request.from, request.to) returns move { result == move }

  moves.of_entry(tree, try saved_source(tree, request.from), request.to) catch _ { return none }
}

// Saved work can have sources that a new move can't, such as `/bin/` for the folder that a link
// leads to, or `run*` with its listing's mark. Each goes on meaning the entry that it moved.
fn saved_source(tree: Tree, from: Str) -> Id? {
  entry_named(tree, from) else entry_named(tree, formats.without_mark(from))
}

fn record(preview: Preview, with_repairs: Bool) -> Made {
  // The counts are of the lists that the preview's button and its sentence on skipping go by.
  claim result.repaired == preview.repairs_made(with_repairs).size
  claim result.left_astray == preview.links_left_astray(with_repairs).size

  Made {
    from: preview.before.path(preview.change.source()),
    to: preview.moved.path(preview.arrival()),
    is_merge: preview.change is :merge(_),
    repaired: preview.repairs_made(with_repairs).size,
    left_astray: preview.links_left_astray(with_repairs).size,
    section: script.section(preview, with_repairs),
  }
}

pub fn History.script(self) -> Text { script.write(@made.map(made => made.section)) }
