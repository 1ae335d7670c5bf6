// What the page knows: the listing, the moves made in it, and the path that's being followed.
import json { Json }
import storage
import ./examples
import ./file_tree { Id }
import ./history { Request }
import ./listing
import ./lookup { entry_named, without_stray_spaces }
import ./resolver
import ./routes { Route }
import ./survey { Survey }

pub table Mode | label: Str {
  follow       | "Follow a path"
  move         | "Try a move"
  history      | "Moves made"
}

pub data Work { listing: Text, moves: List<Request> = [] }
pub Work is Json

const first_work = Work { listing: examples.desktop.listing }

// Each tab has its own work, which goes on even if it's too large for the browser to save.
live saved = storage.slot("work", first_work, shows_notice: false)
pub var work: Work = @saved.value
pub var listings_loaded = 0

// It goes up at each change to the work, and so to the tree.
pub var version = 0

// What a reload would bring back, whichever tab saved it. A slot holds on to a value that it has
// failed to save, so this is a second one, which is only ever read.
live kept = storage.slot("work", first_work)
pub live is_kept = @kept.value == @work
pub live is_listing_kept = @kept.value.listing == @work.listing

// A tab that the browser has put to sleep doesn't hear the others' saves.
task catch_up {
  loop {
    await Window.wait_for(["visibilitychange"])
    @kept.read_again()
  }
}

pub live example = examples.all.first_where(it => it.listing == @work.listing)
live listed: Text = @work.listing
live original = listing.read(@listed).tree
pub live past = history.replay(@original, @work.moves)
pub live moves_left_out = @work.moves.size - @past.made.size
pub live tree = @past.tree
pub live links = Survey(@tree)

pub var mode = Mode.follow
pub var path: Text = first_path()

pub live route = Route(without_stray_spaces(@tree, @path))
pub live trail = resolver.resolve(@tree, @route.pieces)
pub live centered = entry_named(@tree, @route.text)
pub live visitors = if @centered is some(entry) { @links.visitors(@tree, entry) } else { [] }

pub fn show(chosen: Mode) { @mode = chosen }
pub fn center(id: Id) { follow(@tree.path(id)) }

pub fn follow(text: Str) {
  @path = text
  @mode = :follow
}

pub fn load(text: Str) {
  @work = Work { listing: text }
  note_change()
  @listings_loaded += 1
  follow(first_path())
}

pub fn make(request: Request) { set_moves(moves_made() + [request]) }

pub fn undo() {
  var moves = moves_made()
  _ = moves.pop()
  set_moves(moves)
}

fn moves_made() -> List<Request> { @work.moves[..@past.made.size] }

// The centered entry stays centered, wherever it goes.
fn set_moves(moves: [Request]) {
  was_centered = copy @centered
  @work.moves = moves
  note_change()
  id = @tree.successor(was_centered else return)
  if @tree.has(id) and @centered != id { @path = @tree.path(id) }
}

fn note_change() {
  @version += 1
  @saved.set(@work)
}

// Something worth seeing: an example's first idea, or else the link with the longest chain.
fn first_path() -> Text {
  if @example is some(shown) and @work.moves.is_empty() { return shown.paths[0].path }
  @tree.path(@links.longest_chain() else file_tree.root)
}
