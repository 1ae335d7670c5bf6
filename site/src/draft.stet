// The move that's being tried. The tree doesn't change until it's made.
import ./file_tree { Id, Tree }
import ./history { Request }
import ./moves { Refusal }
import ./preview { Preview }
import ./workspace

pub type Attempt = unfinished | refused(Refusal) | ready(Preview)

pub var from = ""
pub var to = ""
pub var leaves_link = false
pub var is_merge = false
var skipped: List<Text> = []

// The one request that's both previewed and made.
live request = Request {
  from: workspace.tidy(@from),
  to: workspace.tidy(@to),
  leaves_link: @leaves_link,
  with_repairs: true,
  is_merge: @is_merge,
  skipped: @skipped,
}

pub live source = find_source(workspace.tree, @request.from)
pub live attempt = attempt_move(workspace.tree, @request)
pub live effects = if @attempt is :ready(ready) { ready.effects() } else { [] }
pub live fates = Map.of(@effects, effect => (effect.link, effect.fate))

pub fn set_from(text: Str) {
  if text != @from { tick_every_box() }
  @from = text
}

pub fn set_to(text: Str) {
  if text != @to { tick_every_box() }
  @to = text
}

pub fn set_leaves_link(is_on: Bool) {
  tick_every_box()
  @leaves_link = is_on
}

pub fn set_is_merge(is_on: Bool) {
  tick_every_box()
  @is_merge = is_on
}

pub fn set_repair(link: Id, is_on: Bool) {
  path = workspace.tree.path(link)
  @skipped.retain(other => other != path)
  if not is_on { @skipped.push(path) }
}

// What's skipped is chosen for one move in one tree, and doesn't outlast a change to either.
pub fn tick_every_box() { @skipped = [] }

pub fn start(old_path: Str, new_path: Str, as_merge: Bool = false) {
  (@from, @to, @leaves_link, @is_merge) = (old_path, new_path, false, as_merge)
  tick_every_box()
  workspace.show(:move)
}

pub fn make(with_repairs: Bool) {
  if @attempt is not :ready(_) { return }
  workspace.make(Request { ..@request, with_repairs })
  clear()
  workspace.show(:history)
}

pub fn clear() {
  (@from, @to, @leaves_link, @is_merge) = ("", "", false, false)
  tick_every_box()
}

fn find_source(tree: Tree, path: Str) -> Id? {
  if path.is_blank() { return none }
  moves.read_source(tree, path) catch _ { return none }
}

fn attempt_move(tree: Tree, asked: Request) -> Attempt {
  if asked.from.is_blank() or asked.to.is_blank() { return :unfinished }
  :ready(asked.preview(tree) catch refusal { return :refused(refusal) })
}
